// These tests run the command with --svg, and see what becomes of the file that was there.
import server/scenarios { CommandResult, read_file, run_command }
import ./command { eight_filers, four_years, header, with_tool }
import ./findings { Findings }
import ./page
import ./picture

const refusal = "lorenz: --svg would overwrite a file that isn't an earlier picture\n"

const title_line = "<title>Lorenz curves from income brackets</title>"

fn looks_like_ours(contents: [u8]) -> Bool {
  text = contents.utf8_lossy()
  text.starts_with(`<svg xmlns="http://www.w3.org/2000/svg"`)
    and text.replace("\r\n", "\n").split('\n').get(1) == title_line
}

// The smallest picture, which has only its key.
fn blank_picture() -> Text { picture.draw(Findings([], [], [])) }

// `table` is in.csv, or - to have the same rows piped in.
fn check_saving_over(contents: [u8], table: Str = "in.csv") {
  scenarios.write_file("out.svg", contents)
  ran = run_command("{table} --year A --svg out.svg", input: four_years)
  if contents.is_empty() or looks_like_ours(contents) {
    expect ran.exit_code == 0
    expect read_file("out.svg") == run_command("in.csv --year A --svg -").stdout
  } else {
    expect ran == CommandResult { exit_code: 2, stderr: refusal }
    expect scenarios.read_file_bytes("out.svg") == contents
  }
}

test "a picture is saved beside the report, but never over the table" with scenarios {
  with_tool(() => {
    expect run_command("in.csv --svg out.svg") == run_command("in.csv")
    expect read_file("out.svg") == run_command("in.csv --svg -").stdout

    expect run_command("{each("in.csv", "./in.csv", "-")} --svg in.csv", input: four_years)
      == CommandResult { exit_code: 2, stderr: refusal }
    expect read_file("in.csv") == four_years
    expect run_command("in.csv --svg missing/out.svg").exit_code == 3
  })
}

test "a table survives when --svg spells its path another way" with scenarios {
  table = header + "2024,0,,8,1000,150\n"
  with_tool(() => {
    scenarios.write_file("t.csv", table)
    expect run_command("t.csv --svg ./t.csv") == CommandResult { exit_code: 2, stderr: refusal }
    expect read_file("t.csv") == table
  })
}

test "a table survives even if only part of it was piped in" with scenarios {
  table = each(
    concat([four_years]),
    concat(["\u{feff}Note,Tax,Income,Filers,Upper,Lower,Year\r\n", [0xff], ",1,10,2,10,0,A\r\n"]),
    concat([four_years, "\nE,0,0,0,0,0".repeat(10_000)]),
  )

  with_tool(() => {
    scenarios.write_file("in.csv", table)
    expect run_command("- --svg in.csv", input: header + "A,0,10,2,10,1")
      == CommandResult { exit_code: 2, stderr: refusal }
    expect scenarios.read_file_bytes("in.csv") == table
  })
}

test "a table survives even if it was converted on its way in" with scenarios {
  table = each(
    four_years.replace(",", ";"),
    "Table 1: income by bracket\n{four_years}",
    four_years.replace("filers", "returns"),
  )

  with_tool(() => {
    scenarios.write_file("in.csv", table)
    expect run_command("- --svg in.csv", input: four_years).exit_code == 2
    expect read_file("in.csv") == table
  })
}

test "another program's drawing survives" with scenarios {
  logo = `<svg xmlns="http://www.w3.org/2000/svg" viewBox="0 0 24 24"><title>My logo</title></svg>`
  with_tool(() => {
    scenarios.write_file("logo.svg", "{logo}\n")
    expect run_command("- --svg logo.svg", input: eight_filers)
      == CommandResult { exit_code: 2, stderr: refusal }
    expect read_file("logo.svg") == "{logo}\n"
  })
}

// A pipe can make a table out of anything, such as an archive or a page with a picture in it.
test "any file that isn't a picture survives" (start: List<u8>, end: List<u8>, has_picture: Bool)
    with scenarios {
  contents = concat([start, "2024", if has_picture { blank_picture() } else { "" }, end])
  with_tool(() => check_saving_over(contents, table: "-"))
}

test "an edited picture is replaced just if it keeps its opening and its title" (
  at: u8,
  removed: u8,
  added: List<u8>,
) with scenarios {
  drawn = blank_picture().into_bytes()
  with_tool(() => check_saving_over(concat([drawn[..at], added, drawn[Int(at) + removed..]])))
}

test "the title has to be the whole of the second line" with scenarios {
  before = each("", "\n", "\r\n", "\r", "\n\n", "\n ")
  with_tool(() => {
    for after in ["", "\n", "\r\n", "\r", "\r\r\n", " \n", "</svg>\n"] {
      check_saving_over("{page.opening}>{before}{title_line}{after}")
    }
  })
}

test "a first line may have any length" with scenarios {
  length = each(0, 4030, 4056, 4057, 200_000)
  with_tool(() => {
    for rest in ["", "\n<title>My logo</title>\n", "\n{title_line}\n"] {
      check_saving_over("{page.opening}{" ".repeat(length)}{rest}")
    }
  })
}

test "an earlier picture or an empty file is replaced" with scenarios {
  with_tool(() => {
    picture = run_command("in.csv --year A --svg -").stdout
    for earlier in [run_command("in.csv --svg -").stdout, "{page.opening}2024\n{title_line}", ""] {
      scenarios.write_file("out.svg", earlier)
      expect run_command("in.csv --year A --svg out.svg").exit_code == 0
      expect read_file("out.svg") == picture
    }
  })
}

test "a crash or a failing disk never leaves half a picture" with scenarios {
  with_tool(() => {
    scenarios.write_file("out.svg", blank_picture())
    scenarios.check_all_or_nothing("in.csv --year A --svg out.svg")
  })
}
