// Commands that run at the same time.
import server/scenarios { check_concurrent }
import /src/tests/machine { output_of, second_session, with_first_session }

table Concurrent | arguments: Str {
  add            | "burn disc --add seal birds/seal"
  correct        | "burn disc --correct large birds/puffin"
  move           | "burn disc --move birds 2027"
  restore        | "burn disc --restore 1 / /"
  preview        | "preview disc --list --add seal birds/seal"
  list           | "list disc"
  status         | "status disc"
}

test "two commands at once act as if one ran after the other" with scenarios {
  set_time_limit(120s)
  first = each(Concurrent.all)
  second = each(Concurrent.all)
  with_first_session(() => {
    check_concurrent(first.arguments, second.arguments, reads: ["list disc", "status disc"])
  })
}

table BesideCopy | arguments: Str {
  again          | "copy disc vault"
  back           | "copy vault disc"
  burn_disc      | "burn disc --remove birds"
  burn_backup    | "burn vault --remove birds"
  status         | "status vault"
}

test "a copy and a command on either of its discs act as if they took turns" with scenarios {
  set_time_limit(120s)
  other = each(BesideCopy.all).arguments
  (first, second) = each(("copy disc vault", other), (other, "copy disc vault"))
  with_first_session(() => {
    _ = output_of("copy disc vault")
    _ = output_of(second_session)
    check_concurrent(first, second, reads: ["status disc", "status vault", "list vault"])
  })
}

test "two copies that both find no backup act as if they took turns" with scenarios {
  with_first_session(() => check_concurrent("copy disc vault", "copy disc vault"))
}
