// What --out writes, and what it must never overwrite.
import server/scenarios {
  CommandResult, check_all_or_nothing, check_concurrent, read_file, run_command, write_file,
}
import ../helpers { header }
import ../main { example, example_report, run_on, run_on_list, with_tool }

const example_plan: Str = embed "../../examples/plan.csv"
const save_example = "tasks.csv --start 2027-02-01 --out plan.csv"
const overwrites = "service-levels: --out would overwrite the task list\n"

test "--out writes the plans as well" with scenarios {
  with_tool(() => {
    expect run_command(save_example) == CommandResult { stdout: example_report }
    expect read_file("plan.csv") == example_plan
  })
}

test "neither the task list nor an earlier plan is lost by mistake" with scenarios {
  with_tool(() => {
    expect run_command("tasks.csv --start 2027-02-01 --out ./tasks.csv")
      == CommandResult { exit_code: 2, stderr: overwrites }

    expect read_file("tasks.csv") == example

    write_file("plan.csv", "earlier")
    expect run_on("N,Fan,soon,,5,\n", "--out plan.csv").exit_code == 1
    expect read_file("plan.csv") == "earlier"
  })
}

test "a run that would overwrite its list prints no report" with scenarios {
  list = "{header}Ridge FM,Change air filters,1 month,2027-01-20,30,\n"
  with_tool(() => {
    expect run_on_list(list, "--out ./in.csv") == CommandResult { exit_code: 2, stderr: overwrites }
    expect read_file("in.csv") == list
  })
}

test "a plan that can't be saved exits with 3" with scenarios {
  with_tool(() => { expect run_on("", "--out missing/plan.csv").exit_code == 3 })
}

test "whatever fails, the plan file is the old one or the new one" with scenarios {
  with_tool(() => {
    write_file("plan.csv", "earlier")
    check_all_or_nothing(save_example)
  })
}

test "two runs at once leave one whole plan file" with scenarios {
  with_tool(() => check_concurrent(save_example, "{save_example} --levels 1"))
}
