// Reading the plan's file, and where the plan then shows.
import file_details
import io
import server/scenarios { HostProcess, main_host, read_file, start_command, write_file }
import ./machine {
  Exit, at_closing_time, at_result, check_exit, files, first_record, first_slip, holds, press,
  screen, second_slip, short_day_record, write_slip,
}

const plan_file = "change-plan.txt"

const short_day_plan = "20 $1 notes\n40 quarters\n"

// Plans that are refused

fn check_refused(app: HostProcess, message: Str) {
  expect app.wait_for_exit(1m) == 1 and app.stderr().contains(message)
  expect app.stderr().contains(plan_file) and not app.terminal_output().contains("Drawer closeout")
  expect files() == [plan_file]
}

test "a plan with a wrong line is refused before the form opens" with scenarios {
  at_closing_time(() => {
    line =
      each("2 rolls of dimes", "0 dimes", "10000 dimes", "1,000 pennies", "dimes", "5 $1 notes")
    write_file(plan_file, "40 $1 notes\n\n{line}\n")
    check_refused(start_command("", has_terminal: true), "line 3 ")
  })
}

test "a plan with a line that isn't UTF-8 is refused before the form opens" with scenarios {
  at_closing_time(() => {
    write_file(plan_file, concat(["40 $1 notes\n5 dimes", [0xa0]]))
    check_refused(start_command("", has_terminal: true), "line 2 ")
  })
}

table Unreadable | reason: Str {
  denied         | "denied"
  folder         | "folder"
  broken_link    | "no such file"
}

test "a plan that's there but can't be read is refused" with scenarios {
  at_closing_time(() => {
    unreadable = each(Unreadable.all)
    match unreadable {
      :denied => {
        write_file(plan_file, "40 $1 notes")
        main_host().edit_disk(disk => disk.denied.push(plan_file))
      }
      :folder => main_host().run_function(() => io.make_folders(plan_file))
      :broken_link => main_host().run_function(() => file_details.make_symlink("gone", plan_file))
    }

    app = start_command("", has_terminal: true)
    check_refused(app, "the plan can't be read")
    expect app.stderr().contains(unreadable.reason)
  })
}

// Plans that are used

test "the plan is the one in the slip's folder" with scenarios {
  at_closing_time(() => {
    write_file(plan_file, "wrong")
    write_file("shared/{plan_file}", short_day_plan)
    app = start_command("shared", has_terminal: true)
    press(app, "", "Change plan: $30.00")
    check_exit(app, :sigterm)
  })
}

const short_day_deposit = """
  Deposit $5.00, and keep $150.00 as starting change.

               Count     Keep  Remove  Deposit
  $20 notes        7        7       0    $0.00
  $5 notes         3        2       1    $5.00
  Total      $155.00  $150.00            $5.00

  Change order: swap $30.00 of the starting change at the safe.
                     Give  Get
  $20 notes             1    0
  $5 notes              2    0
  $1 notes              0   20
  rolls of quarters     0    1


  """

test "the deposit step and the slip have the order, for the plan as it was at the start"
    with scenarios {
  at_closing_time(() => {
    write_file(plan_file, short_day_plan)
    app = at_result()
    write_file(plan_file, "1 $20 notes")
    press(app, "\t", "write the slip")
    expect screen(app)
      .lines()
      .map(line => Text(line.trim_prefix(" ").trim_end()))
      .join("\n")
      .contains(short_day_deposit)
    write_slip(app)
    expect holds(first_slip, short_day_deposit + "Opening cash")
  })
}

test "a plan doesn't change the record" with scenarios {
  at_closing_time(() => {
    write_file(plan_file, short_day_plan)
    check_exit(at_result(), each(Exit.all))
    expect read_file(first_record) == short_day_record
  })
}

test "an empty plan changes neither the form nor the slip" with scenarios {
  at_closing_time(() => {
    write_slip(at_result())
    write_file(plan_file, each("", " \r\n\n"))
    app = at_result()
    write_slip(app)
    expect not app.terminal_output().contains("plan")
    expect read_file(second_slip) == read_file(first_slip)
  })
}
