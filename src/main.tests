// These tests run the real main on a simulated machine.
import server/scenarios { CommandResult, run_command, start_command, write_file }

const two_titles = """
  1700-01-01 birth Henry male
  1720-01-01 creation "Earl of Ash" for Henry males-only
  1720-01-01 creation "Baron Elm" for Henry eldest-first with-adopted
  1721-01-01 birth Anne female to Henry
  1722-01-01 birth Ben male to Henry
  1750-01-01 death Henry
  1760-01-01 death Ben
  """

fn with_tool(scene: fn()) {
  scenarios.run(main, autostart: false, files: [("roll", two_titles)], scene)
}

fn printed(text: Str) -> CommandResult { CommandResult { stdout: "{text}\n" } }

fn refused(exit_code: u8, message: Str) -> CommandResult {
  CommandResult { exit_code, stderr: "succession: {message}\n" }
}

// Expects the command to print this report, given the roll on standard input.
fn expect_report(text: Str, report: Str, options: Str = "") {
  with_tool(() => { expect run_command(options, input: text) == printed(report) })
}

// Expects the command to refuse the roll with this message.
fn expect_mistake(text: Str, message: Str, options: Str = "") {
  with_tool(() => {
    expect run_command(options, input: text) == refused(1, message)
  })
}

// --- The command line, its streams and its exit codes ---

test "each title is reported, from a file or from standard input" with scenarios {
  expected = """
    Earl of Ash (males-only)
      Extinct since 1760-01-01
      History:
        1720-01-01 Henry
        1750-01-01 Ben
        1760-01-01 (extinct)
      Line of succession: nobody
      Passed over:
        Henry: died on 1750-01-01
        Anne: a woman, and only men inherit
        Ben: died on 1760-01-01

    Baron Elm (eldest-first, with-adopted)
      Held by Anne since 1750-01-01
      History:
        1720-01-01 Henry
        1750-01-01 Anne
      Line of succession: nobody
      Passed over:
        Henry: died on 1750-01-01
    """
  with_tool(() => {
    expect run_command("roll") == printed(expected)
    expect run_command("", input: two_titles) == printed(expected)
  })
}

const readme: [u8] = embed "../README.md"
const first_example: [u8] = embed "../examples/oak.roll"

// Returns the text as a block of code in README.md.
fn indented(text: Str) -> Text {
  "\n\n" + text.lines().map(line => "    {line}\n").join("") + "\n"
}

test "README.md begins with a roll and its whole report" with scenarios {
  text = first_example.utf8_lossy()
  expect readme.contains(indented(text))
  with_tool(() => {
    expect readme.contains(indented(run_command("", input: text).stdout))
  })
}

test "a report can be for one title, on an earlier day" with scenarios {
  expected = """
    Baron Elm (eldest-first, with-adopted)
      Held by Henry since 1720-01-01
      History:
        1720-01-01 Henry
      Line of succession:
        1. Anne
        2. Ben
      Passed over: nobody
    """
  with_tool(() => {
    expect run_command(`roll --on 1749-12-31 --title "baron elm"`) == printed(expected)
    (first, _) = run_command("roll").stdout.cut_text("\n\n")
    expect run_command(`roll --title "Earl of Ash"`) == printed(first)
    expect run_command("roll --on 1719-12-31") == printed("No title has been created.")
  })
}

test "the last --title or --on counts, and the title has to exist on that day" with scenarios {
  text = """
    1800-01-01 birth Hugh male
    1820-01-01 creation Oak for Hugh males-only
    1822-01-01 birth Ann female to Hugh
    1824-01-01 birth Will male to Hugh
    1830-01-01 creation "Baron Elm" for Hugh eldest-first
    1850-01-01 death Hugh
    1860-01-01 death Ann
    """
  expected = """
    Baron Elm (eldest-first)
      Held by Ann since 1850-01-01
      History:
        1830-01-01 Hugh
        1850-01-01 Ann
      Line of succession:
        1. Will
      Passed over:
        Hugh: died on 1850-01-01
    """
  with_tool(() => {
    write_file("house.roll", text)
    expect run_command(`house.roll --title Oak --title "baron elm" --on 1850-01-01`)
      == printed(expected)
    expect run_command(`house.roll --title "Baron Elm" --on 1829-12-31 --on 1850-01-01`)
      == printed(expected)
    expect run_command(`--on 1829-12-31 --title "Baron Elm"`, input: text)
      == refused(2, "no title named Baron Elm has been created by then")
  })
}

test "a bad roll exits with 1, and a bad request with 2" with scenarios {
  with_tool(() => {
    expect run_command("", input: "1800-01-01 death Tom")
      == refused(1, "line 1: Tom hasn't been born by then")
    write_file("latin", [u8(0xe9)])
    expect run_command("latin") == refused(1, "the roll isn't UTF-8 text")
    expect run_command("x") == refused(2, `"x": no such file or folder`)
    expect run_command("roll --title Oak")
      == refused(2, "no title named Oak has been created by then")
    expect run_command("roll --on yesterday").exit_code == 2
    expect run_command("--help").stdout.contains("usage")
  })
}

test "a reader that goes away ends the tool with 141" with scenarios {
  with_tool(() => {
    process = start_command("roll")
    process.close_output()
    expect process.wait_for_exit(1m) == 141
  })
}

// --- Comments in a roll ---

test "a name's number isn't taken for a comment" with scenarios {
  text = """
    1800-01-01 birth Hugh male
    1820-01-01 creation Oak for Hugh males-only
    1822-01-01 birth "Hugh #2" male to Hugh
    1824-01-01 birth Will male to Hugh
    1830-01-01 death Hugh #2
    """
  reason = "a name with # and a digit needs quotes, or a comment needs a space after its #"
  options = each("", "--on 1825-01-01")
  expect_mistake(text, "line 5: {reason}", options)
}

test "a comment may have a number after a space, or on a line of its own" with scenarios {
  text = """
    1800-01-01 birth Hugh male
    #1 of the county's rolls
    1820-01-01 creation Oak for Hugh males-only # 1st creation
    1822-01-01 birth "Hugh #2" male to Hugh #heir
    1824-01-01 birth Will male to Hugh # see roll #2
    #1829-01-01 death Will
    1830-01-01 death "Hugh #2"
    """
  expected = """
    Oak (males-only)
      Held by Hugh since 1820-01-01
      History:
        1820-01-01 Hugh
      Line of succession:
        1. Will
      Passed over: nobody
    """
  expect_report(text, expected)
}

// --- Births and adoptions ---

test "a son born a year after his father's death inherits, but not a century" with scenarios {
  start = """
    1800-01-01 birth Hugh male
    1830-01-01 creation Oak for Hugh males-only
    1855-01-01 death Hugh
    """
  expected = """
    Oak (males-only)
      Held by Piers since 1856-01-01
      History:
        1830-01-01 Hugh
        1855-01-01 (extinct)
        1856-01-01 Piers
      Line of succession: nobody
      Passed over:
        Hugh: died on 1855-01-01
    """
  expect_report("{start}\n1856-01-01 birth Piers male to Hugh", expected)
  expect_mistake(
    "{start}\n1955-05-01 birth Piers male to Hugh",
    "line 4: Hugh died on 1855-01-01, more than 365 days before this birth",
  )
}

test "a late birth is refused, even after --on and if no title is affected" with scenarios {
  text = """
    1856-01-02 birth Piers male to Maud and Ralph
    1800-01-01 birth Hugh male
    1802-01-01 birth Ralph male
    1825-01-01 birth Maud female
    1830-01-01 creation Oak for Hugh males-only
    1855-01-01 death Ralph
    """
  mistake = "line 1: Ralph died on 1855-01-01, more than 365 days before this birth"
  expect_mistake(text, mistake, options: "--on 1840-01-01")
}

test "two fathers or two mothers stop the report" with scenarios {
  fathers = """
    1800-01-01 birth Hugh male
    1802-01-01 birth Ralph male
    1830-01-01 creation Oak for Hugh males-only
    1835-05-01 birth Piers male to Ralph and Hugh
    1855-01-01 death Hugh
    """
  mothers = """
    1800-01-01 birth Maud female
    1802-01-01 birth Joan female
    1830-01-01 creation Elm for Maud eldest-first
    1835-05-01 birth Ann female to Maud and Joan
    """
  options = each("", "--on 1830-01-01")
  expect_mistake(fathers, "line 4: Ralph and Hugh can't both be the father", options)
  expect_mistake(mothers, "line 4: Maud and Joan can't both be the mother", options)
}

test "two men may adopt a child who has a father by birth" with scenarios {
  text = """
    1800-01-01 birth Hugh male
    1801-01-01 birth Giles male
    1802-01-01 birth Ralph male
    1810-01-01 birth Maud female
    1830-01-01 creation Oak for Hugh males-only with-adopted
    1835-01-01 death Ralph
    1835-05-01 birth Piers male to Maud and Ralph
    1840-01-01 adoption Piers by Hugh and Giles
    1855-01-01 death Hugh
    """
  expected = """
    Oak (males-only, with-adopted)
      Held by Piers since 1855-01-01
      History:
        1830-01-01 Hugh
        1855-01-01 Piers
      Line of succession: nobody
      Passed over:
        Hugh: died on 1855-01-01
    """
  expect_report(text, expected)
}

// --- Shares ---

test "a suspended title shows each co-heir's share" with scenarios {
  barony = """
    1700-01-01 birth Henry male
    1720-01-01 creation Ash for Henry daughters-share
    1721-01-01 birth Anne female to Henry
    1722-01-01 birth Beth female to Henry
    1745-01-01 birth Cora female to Anne
    1746-01-01 birth Dora female to Anne
    1747-01-01 birth Ed male to Beth
    1750-01-01 death Henry
    1760-01-01 death Anne
    """
  expected = """
    Ash (daughters-share)
      Suspended since 1750-01-01, now among Cora; Dora; Beth
      History:
        1720-01-01 Henry
        1750-01-01 (suspended among Anne; Beth)
      Line of succession:
        1. Cora (co-heir to 1/4)
        2. Dora (co-heir to 1/4)
        3. Beth (co-heir to 1/2)
        4. Ed
      Passed over:
        Henry: died on 1750-01-01
        Anne: died on 1760-01-01
    """
  expect_report(barony, expected)
}

test "a held title shows the shares that a vacancy would give" with scenarios {
  barony = """
    1700-01-01 birth Henry male
    1720-01-01 creation Ash for Henry daughters-share
    1721-01-01 birth Anne female to Henry
    1722-01-01 birth Beth female to Henry
    """
  expected = """
    Ash (daughters-share)
      Held by Henry since 1720-01-01
      History:
        1720-01-01 Henry
      Line of succession:
        1. Anne (co-heir to 1/2)
        2. Beth (co-heir to 1/2)
      Passed over: nobody
    """
  expect_report(barony, expected)
}

test "the first of posthumous twin girls takes the whole title" with scenarios {
  text = """
    1800-01-01 birth Hugh male
    1820-01-01 creation Oak for Hugh daughters-share
    1850-01-01 death Hugh
    1850-06-01 birth Ann female to Hugh
    1850-06-01 birth Beth female to Hugh
    """
  expected = """
    Oak (daughters-share)
      Held by Ann since 1850-06-01
      History:
        1820-01-01 Hugh
        1850-01-01 (extinct)
        1850-06-01 Ann
      Line of succession:
        1. Beth
      Passed over:
        Hugh: died on 1850-01-01
        Beth: came nearer by a birth or an adoption after the title had passed
    """
  expect_report(text, expected)
}

test "a co-heir who descends from two sisters gets the sum of their shares" with scenarios {
  text = """
    1800-01-01 birth Hugh male
    1820-01-01 creation Oak for Hugh daughters-share
    1822-01-01 birth Ann female to Hugh
    1824-01-01 birth Beth female to Hugh
    1845-01-01 birth Tom male to Ann
    1846-01-01 birth Eve female to Beth
    1848-01-01 birth Fay female to Beth
    1870-01-01 birth Kit male to Tom and Eve
    1875-01-01 death Ann
    1876-01-01 death Beth
    1877-01-01 death Tom
    1878-01-01 death Eve
    1880-01-01 death Hugh
    """
  expected = """
    Oak (daughters-share)
      Suspended since 1880-01-01, now among Kit; Fay
      History:
        1820-01-01 Hugh
        1880-01-01 (suspended among Kit; Fay)
      Line of succession:
        1. Kit (co-heir to 3/4)
        2. Fay (co-heir to 1/4)
      Passed over:
        Hugh: died on 1880-01-01
        Ann: died on 1875-01-01
        Tom: died on 1877-01-01
        Beth: died on 1876-01-01
        Eve: died on 1878-01-01
    """
  expect_report(text, expected)
}

// --- Awards ---

const three_sisters = """
  1800-01-01 birth Hugh male
  1825-01-01 birth Ann female to Hugh
  1827-01-01 birth Beth female to Hugh
  1829-01-01 birth Cora female to Hugh
  1830-01-01 creation Oak for Hugh daughters-share
  1850-01-01 birth Tom male to Ann
  """

test "an award goes to one co-heir, and leaves other titles alone" with scenarios {
  text = """
    {three_sisters}
    1831-01-01 creation Elm for Hugh daughters-share
    1852-01-01 birth Will male to Beth
    1860-01-01 death Hugh
    1862-03-01 award Oak to Beth
    """
  expected = """
    Oak (daughters-share)
      Held by Beth since 1862-03-01
      History:
        1830-01-01 Hugh
        1860-01-01 (suspended among Ann; Beth; Cora)
        1862-03-01 Beth (by award)
      Line of succession:
        1. Will
        2. Ann
        3. Tom
        4. Cora
      Passed over:
        Hugh: died on 1860-01-01
        Ann: the title was awarded to Beth on 1862-03-01
        Tom: the title was awarded to Beth on 1862-03-01
        Cora: the title was awarded to Beth on 1862-03-01

    Elm (daughters-share)
      Suspended since 1860-01-01, now among Ann; Beth; Cora
      History:
        1831-01-01 Hugh
        1860-01-01 (suspended among Ann; Beth; Cora)
      Line of succession:
        1. Ann (co-heir to 1/3)
        2. Tom
        3. Beth (co-heir to 1/3)
        4. Will
        5. Cora (co-heir to 1/3)
      Passed over:
        Hugh: died on 1860-01-01
    """
  expect_report(text, expected)
}

test "an award to anyone but a co-heir stops the report, even after --on" with scenarios {
  start = "{three_sisters}\n1860-01-01 death Hugh"
  twice = "{start}\n1862-03-01 award Oak to Beth\n1862-03-01 award Oak to Ann"
  expect_mistake(
    "{start}\n1862-03-01 award Oak to Tom",
    "line 8: Tom isn't a co-heir to Oak, which is suspended among Ann; Beth; Cora",
  )
  expect_mistake(twice, "line 9: Oak can't be awarded, since Beth holds it", "--on 1840-01-01")
}

test "a title is suspended again within an award's branch" with scenarios {
  text = """
    {three_sisters}
    1852-01-01 birth Eve female to Beth
    1854-01-01 birth Fay female to Beth
    1860-01-01 death Hugh
    1862-03-01 award Oak to Beth
    1880-01-01 death Beth
    1885-07-01 award Oak to Fay
    """
  expected = """
    Oak (daughters-share)
      Suspended since 1880-01-01, now among Eve; Fay
      History:
        1830-01-01 Hugh
        1860-01-01 (suspended among Ann; Beth; Cora)
        1862-03-01 Beth (by award)
        1880-01-01 (suspended among Eve; Fay)
      Line of succession:
        1. Eve (co-heir to 1/2)
        2. Fay (co-heir to 1/2)
        3. Ann
        4. Tom
        5. Cora
      Passed over:
        Hugh: died on 1860-01-01
        Ann: the title was awarded to Beth on 1862-03-01
        Tom: the title was awarded to Beth on 1862-03-01
        Beth: died on 1880-01-01
        Cora: the title was awarded to Beth on 1862-03-01
    """
  expect_report(text, expected, options: "--on 1885-06-30")
}

test "a title goes back to the founder's branch when an award's dies out" with scenarios {
  text = """
    {three_sisters}
    1853-01-01 birth Ned male to Ann
    1860-01-01 death Hugh
    1861-01-01 death Ann
    1862-03-01 award Oak to Tom
    1875-01-01 death Tom
    """
  expected = """
    Oak (daughters-share)
      Suspended since 1875-01-01, now among Ned; Beth; Cora
      History:
        1830-01-01 Hugh
        1860-01-01 (suspended among Ann; Beth; Cora)
        1862-03-01 Tom (by award)
        1875-01-01 (suspended among Ned; Beth; Cora)
      Line of succession:
        1. Ned (co-heir to 1/3)
        2. Beth (co-heir to 1/3)
        3. Cora (co-heir to 1/3)
      Passed over:
        Hugh: died on 1860-01-01
        Ann: died on 1861-01-01
        Tom: died on 1875-01-01
    """
  expect_report(text, expected)
}

test "a birth in an award's branch ends a suspension outside it" with scenarios {
  text = """
    1800-01-01 birth Hugh male
    1820-01-01 creation Oak for Hugh daughters-share
    1822-01-01 birth Ann female to Hugh
    1824-01-01 birth Beth female to Hugh
    1826-01-01 birth Cora female to Hugh
    1850-01-01 death Hugh
    1851-01-01 award Oak to Beth
    1852-01-01 renunciation Beth of Oak
    1855-01-01 birth Ned male to Beth
    """
  expected = """
    Oak (daughters-share)
      Held by Ned since 1855-01-01
      History:
        1820-01-01 Hugh
        1850-01-01 (suspended among Ann; Beth; Cora)
        1851-01-01 Beth (by award)
        1852-01-01 (suspended among Ann; Cora)
        1855-01-01 Ned
      Line of succession:
        1. Ann (co-heir to 1/2)
        2. Cora (co-heir to 1/2)
      Passed over:
        Hugh: died on 1850-01-01
        Ann: the title was awarded to Beth on 1851-01-01
        Beth: renounced on 1852-01-01
        Cora: the title was awarded to Beth on 1851-01-01
    """
  expect_report(text, expected)
}

test "a title goes back to the founder's branch when an award's is renounced" with scenarios {
  text = """
    1800-01-01 birth Hugh male
    1820-01-01 creation Oak for Hugh daughters-share
    1822-01-01 birth Ann female to Hugh
    1824-01-01 birth Beth female to Hugh
    1826-01-01 birth Cora female to Hugh
    1847-01-01 birth Sam male to Beth
    1855-01-01 death Hugh
    1856-01-01 award Oak to Beth
    1860-01-01 renunciation Beth of Oak with-descendants
    1862-01-01 birth Ned male to Beth
    """
  expected = """
    Oak (daughters-share)
      Suspended since 1860-01-01, now among Ann; Cora
      History:
        1820-01-01 Hugh
        1855-01-01 (suspended among Ann; Beth; Cora)
        1856-01-01 Beth (by award)
        1860-01-01 (suspended among Ann; Cora)
      Line of succession:
        1. Ann (co-heir to 1/2)
        2. Cora (co-heir to 1/2)
      Passed over:
        Hugh: died on 1855-01-01
        Beth: renounced on 1860-01-01
        Sam: bound by the renunciation of Beth on 1860-01-01
        Ned: bound by the renunciation of Beth on 1860-01-01
    """
  expect_report(text, expected)
}

// --- Renunciations ---

test "a renunciation with descendants binds the branch, for that title alone" with scenarios {
  text = """
    1800-01-01 birth Hugh male
    1820-01-01 creation Oak for Hugh eldest-first
    1820-01-01 creation Elm for Hugh eldest-first
    1822-01-01 birth Tom male to Hugh
    1824-01-01 birth Will male to Hugh
    1845-01-01 birth Ned male to Tom
    1847-01-01 birth Kate female to Tom
    1850-01-01 birth Sam male to Will
    1855-01-01 death Hugh
    1860-01-01 renunciation Tom of Oak with-descendants
    1860-01-01 renunciation Tom of Elm
    1870-01-01 birth Joe male to Ned
    """
  expected = """
    Oak (eldest-first)
      Held by Will since 1860-01-01
      History:
        1820-01-01 Hugh
        1855-01-01 Tom
        1860-01-01 Will
      Line of succession:
        1. Sam
      Passed over:
        Hugh: died on 1855-01-01
        Tom: renounced on 1860-01-01
        Ned: bound by the renunciation of Tom on 1860-01-01
        Joe: bound by the renunciation of Tom on 1860-01-01
        Kate: bound by the renunciation of Tom on 1860-01-01

    Elm (eldest-first)
      Held by Ned since 1860-01-01
      History:
        1820-01-01 Hugh
        1855-01-01 Tom
        1860-01-01 Ned
      Line of succession:
        1. Joe
        2. Kate
        3. Will
        4. Sam
      Passed over:
        Hugh: died on 1855-01-01
        Tom: renounced on 1860-01-01
    """
  expect_report(text, expected)
}

test "a bound co-heir's share goes to the other branches" with scenarios {
  text = """
    1800-01-01 birth Hugh male
    1820-01-01 creation Oak for Hugh daughters-share
    1822-01-01 birth Ann female to Hugh
    1824-01-01 birth Beth female to Hugh
    1826-01-01 birth Cora female to Hugh
    1845-01-01 birth Ned male to Ann
    1847-01-01 birth Sam male to Beth
    1855-01-01 death Hugh
    1860-01-01 renunciation Ann of Oak with-descendants
    """
  expected = """
    Oak (daughters-share)
      Suspended since 1855-01-01, now among Beth; Cora
      History:
        1820-01-01 Hugh
        1855-01-01 (suspended among Ann; Beth; Cora)
      Line of succession:
        1. Beth (co-heir to 1/2)
        2. Sam
        3. Cora (co-heir to 1/2)
      Passed over:
        Hugh: died on 1855-01-01
        Ann: renounced on 1860-01-01
        Ned: bound by the renunciation of Ann on 1860-01-01
    """
  expect_report(text, expected)
}

test "someone who is bound is out of the line, whatever other descents they have" with scenarios {
  text = """
    1800-01-01 birth Hugh male
    1820-01-01 creation Oak for Hugh eldest-first
    1822-01-01 birth Tom male to Hugh
    1824-01-01 birth Will male to Hugh
    1845-01-01 birth Ned male to Tom
    1847-01-01 birth Kate female to Will
    1849-01-01 birth Sam male to Will
    1868-01-01 birth Joe male to Ned and Kate
    1870-01-01 renunciation Will of Oak with-descendants
    """
  expected = """
    Oak (eldest-first)
      Held by Hugh since 1820-01-01
      History:
        1820-01-01 Hugh
      Line of succession:
        1. Tom
        2. Ned
      Passed over: nobody
    """
  expect_report(text, expected)
}

test "a holder outlasts his mother's renunciation, but his son is bound" with scenarios {
  text = """
    1800-01-01 birth Hugh male
    1820-01-01 creation Oak for Hugh sons-first
    1822-01-01 birth Tom male to Hugh
    1824-01-01 birth Will male to Hugh
    1845-01-01 birth Sam male to Tom
    1847-01-01 birth Kate female to Will
    1868-01-01 birth Joe male to Sam and Kate
    1870-01-01 death Tom
    1871-01-01 death Sam
    1875-01-01 death Hugh
    1890-01-01 birth Ned male to Joe
    1892-01-01 renunciation Kate of Oak with-descendants
    1900-01-01 death Joe
    """
  expected = """
    Oak (sons-first)
      Held by Will since 1900-01-01
      History:
        1820-01-01 Hugh
        1875-01-01 Joe
        1900-01-01 Will
      Line of succession: nobody
      Passed over:
        Hugh: died on 1875-01-01
        Tom: died on 1870-01-01
        Sam: died on 1871-01-01
        Joe: died on 1900-01-01
        Ned: bound by the renunciation of Kate on 1892-01-01
    """
  expect_report(text, expected)
}

test "an adoption into a renounced branch binds only if the terms admit it" with scenarios {
  text = """
    1800-01-01 birth Hugh male
    1820-01-01 creation Oak for Hugh sons-first with-adopted
    1820-01-01 creation Elm for Hugh sons-first
    1822-01-01 birth Tom male to Hugh
    1824-01-01 birth Will male to Hugh
    1845-01-01 birth Sam male to Will
    1850-01-01 renunciation Tom of Oak with-descendants
    1850-01-01 renunciation Tom of Elm with-descendants
    1866-01-01 birth Joe male to Sam
    1870-01-01 adoption Sam by Tom
    """
  expected = """
    Oak (sons-first, with-adopted)
      Held by Hugh since 1820-01-01
      History:
        1820-01-01 Hugh
      Line of succession:
        1. Will
      Passed over: nobody

    Elm (sons-first)
      Held by Hugh since 1820-01-01
      History:
        1820-01-01 Hugh
      Line of succession:
        1. Will
        2. Sam
        3. Joe
      Passed over: nobody
    """
  expect_report(text, expected)
}

test "a title that its founder renounces with descendants is extinct, and stays so" with scenarios {
  text = """
    1800-01-01 birth Hugh male
    1820-01-01 creation Oak for Hugh sons-first
    1822-01-01 birth Tom male to Hugh
    1830-01-01 renunciation Hugh of Oak with-descendants
    1832-01-01 birth Will male to Hugh
    """
  expected = """
    Oak (sons-first)
      Extinct since 1830-01-01
      History:
        1820-01-01 Hugh
        1830-01-01 (extinct)
      Line of succession: nobody
      Passed over:
        Hugh: renounced on 1830-01-01
        Tom: bound by the renunciation of Hugh on 1830-01-01
        Will: bound by the renunciation of Hugh on 1830-01-01
    """
  expect_report(text, expected)
}

test "anyone may make a plain renunciation, and a bound heir one with descendants" with scenarios {
  text = """
    1800-01-01 birth Hugh male
    1802-01-01 birth Maud female
    1820-01-01 creation Oak for Hugh sons-first
    1825-01-01 birth Tom male to Hugh and Maud
    1827-01-01 birth Ann female to Hugh and Maud
    1829-01-01 birth Beth female to Hugh and Maud
    1830-01-01 renunciation Maud of Oak
    1846-01-01 birth Ned male to Ann
    1847-01-01 renunciation Ann of Oak with-descendants
    1850-01-01 death Hugh
    1868-01-01 renunciation Ned of Oak with-descendants
    """
  expected = """
    Oak (sons-first)
      Held by Tom since 1850-01-01
      History:
        1820-01-01 Hugh
        1850-01-01 Tom
      Line of succession:
        1. Beth
      Passed over:
        Hugh: died on 1850-01-01
    """
  expect_report(text, expected)
}

test "a wife with no claim can't renounce for her descendants" with scenarios {
  text = """
    1800-01-01 birth Hugh male
    1802-01-01 birth Maud female
    1820-01-01 creation Oak for Hugh males-only
    1825-01-01 birth Tom male to Hugh and Maud
    1830-01-01 renunciation Maud of Oak with-descendants
    1850-01-01 death Hugh
    """
  reason = "Maud can't renounce Oak with descendants, since its terms don't qualify them"
  options = each("", "--on 1825-01-01")
  expect_mistake(text, "line 5: {reason}", options)
}

test "renouncing with descendants twice stops the report" with scenarios {
  text = """
    1800-01-01 birth Hugh male
    1820-01-01 creation Oak for Hugh sons-first
    1822-01-01 birth Tom male to Hugh
    1845-01-01 birth Ned male to Tom
    1850-01-01 renunciation Tom of Oak with-descendants
    1851-01-01 renunciation Tom of Oak with-descendants
    """
  expect_mistake(text, "line 6: Tom has already renounced Oak")
}

// --- Who is passed over, and why ---

test "each reason is put in words" with scenarios {
  earldom = """
    1700-01-01 birth Henry male
    1720-01-01 creation Ash for Henry sons-first
    1721-01-01 birth Anne female to Henry
    1722-01-01 birth Ben male to Henry
    1723-01-01 birth Carl male to Henry
    1745-01-01 birth Dan male to Anne
    1745-01-01 birth Ward male
    1746-01-01 adoption Ward by Ben
    1749-01-01 renunciation Ben of Ash
    1750-01-01 death Henry
    1751-01-01 birth Late female to Ben
    """
  expected = """
    Ash (sons-first)
      Held by Carl since 1750-01-01
      History:
        1720-01-01 Henry
        1750-01-01 Carl
      Line of succession:
        1. Late
        2. Anne
        3. Dan
      Passed over:
        Henry: died on 1750-01-01
        Anne: a daughter, and sons come first
        Dan: claims through Anne, a daughter, and sons come first
        Ben: renounced on 1749-01-01
        Ward: an adopted child, and those don't inherit
        Late: came nearer by a birth or an adoption after the title had passed
    """
  expect_report(earldom, expected)
}

test "an heir whose nearer descent is barred isn't told that he can't inherit" with scenarios {
  earldom = """
    1700-01-01 birth Henry male
    1720-01-01 creation Ash for Henry males-only
    1721-01-01 birth Anne female to Henry
    1722-01-01 birth Al male to Henry
    1723-01-01 birth Ben male to Henry
    1724-01-01 birth Carl male to Henry
    1745-01-01 birth Ward male to Ben
    1746-01-01 adoption Ward by Al
    1747-01-01 birth Dan male to Anne
    1749-01-01 death Al
    1750-01-01 death Henry
    1752-01-01 birth Fred male to Carl
    1770-01-01 birth Will male to Ward
    1770-01-01 birth Gail female to Dan
    1790-01-01 birth Twice male to Fred and Gail
    """
  expected = """
    Ash (males-only)
      Held by Ben since 1750-01-01
      History:
        1720-01-01 Henry
        1750-01-01 Ben
      Line of succession:
        1. Ward
        2. Will
        3. Carl
        4. Fred
        5. Twice
      Passed over:
        Henry: died on 1750-01-01
        Anne: a woman, and only men inherit
        Dan: claims through Anne, a woman, and only men inherit
        Gail: a woman, and only men inherit
        Twice: ranks lower, since a nearer descent through Gail, a woman, doesn't count
        Al: died on 1749-01-01
        Ward: ranks lower, since a nearer descent by the adoption of Ward doesn't count
        Will: ranks lower, since a nearer descent by the adoption of Ward doesn't count
    """
  expect_report(earldom, expected)
}

test "after cousins marry, the holder's younger brother isn't passed over" with scenarios {
  text = """
    1800-01-01 birth Hugh male
    1820-01-01 creation Oak for Hugh males-only
    1820-01-01 creation Elm for Hugh sons-first
    1822-01-01 birth Ann female to Hugh
    1824-01-01 birth Will male to Hugh
    1845-01-01 birth Kate female to Ann
    1846-01-01 birth Sam male to Will
    1868-01-01 birth Dora female to Sam and Kate
    1870-01-01 birth Joe male to Sam and Kate
    1872-01-01 birth Bob male to Sam and Kate
    1875-01-01 death Hugh
    1880-01-01 death Will
    1890-01-01 death Sam
    """
  expected = """
    Oak (males-only)
      Held by Joe since 1890-01-01
      History:
        1820-01-01 Hugh
        1875-01-01 Will
        1880-01-01 Sam
        1890-01-01 Joe
      Line of succession:
        1. Bob
      Passed over:
        Hugh: died on 1875-01-01
        Ann: a woman, and only men inherit
        Kate: a woman, and only men inherit
        Dora: a woman, and only men inherit
        Will: died on 1880-01-01
        Sam: died on 1890-01-01

    Elm (sons-first)
      Held by Joe since 1890-01-01
      History:
        1820-01-01 Hugh
        1875-01-01 Will
        1880-01-01 Sam
        1890-01-01 Joe
      Line of succession:
        1. Bob
        2. Dora
        3. Ann
        4. Kate
      Passed over:
        Hugh: died on 1875-01-01
        Ann: a daughter, and sons come first
        Kate: claims through Ann, a daughter, and sons come first
        Dora: claims through Ann, a daughter, and sons come first
        Will: died on 1880-01-01
        Sam: died on 1890-01-01
    """
  expect_report(text, expected)
}

test "an adoption isn't blamed for a place that it didn't cost" with scenarios {
  text = """
    1800-01-01 birth Hugh male
    1820-01-01 creation Oak for Hugh sons-first
    1820-01-01 creation Elm for Hugh males-only
    1822-01-01 birth Ann female to Hugh
    1824-01-01 birth Will male to Hugh
    1826-01-01 birth Tom male to Hugh
    1850-01-01 birth Ned male to Tom
    1855-01-01 adoption Ned by Ann
    1860-01-01 death Hugh
    """
  expected = """
    Oak (sons-first)
      Held by Will since 1860-01-01
      History:
        1820-01-01 Hugh
        1860-01-01 Will
      Line of succession:
        1. Tom
        2. Ned
        3. Ann
      Passed over:
        Hugh: died on 1860-01-01
        Ann: a daughter, and sons come first
        Ned: claims through Ann, a daughter, and sons come first

    Elm (males-only)
      Held by Will since 1860-01-01
      History:
        1820-01-01 Hugh
        1860-01-01 Will
      Line of succession:
        1. Tom
        2. Ned
      Passed over:
        Hugh: died on 1860-01-01
        Ann: a woman, and only men inherit
        Ned: ranks lower, since a nearer descent through Ann, a woman, doesn't count
    """
  expect_report(text, expected)
}

test "an adoption is blamed for a place that it did cost" with scenarios {
  text = """
    1800-01-01 birth Hugh male
    1820-01-01 creation Oak for Hugh sons-first
    1821-01-01 birth Adam male to Hugh
    1822-01-01 birth Ann female to Hugh
    1824-01-01 birth Will male to Hugh
    1826-01-01 birth Tom male to Hugh
    1850-01-01 birth Ned male to Tom
    1851-01-01 birth Kit male
    1855-01-01 adoption Ned by Adam
    1855-01-01 adoption Kit by Ann
    1858-01-01 death Adam
    1860-01-01 death Hugh
    """
  expected = """
    Oak (sons-first)
      Held by Will since 1860-01-01
      History:
        1820-01-01 Hugh
        1860-01-01 Will
      Line of succession:
        1. Tom
        2. Ned
        3. Ann
      Passed over:
        Hugh: died on 1860-01-01
        Adam: died on 1858-01-01
        Ned: ranks lower, since a nearer descent by the adoption of Ned doesn't count
        Ann: a daughter, and sons come first
        Kit: an adopted child, and those don't inherit
    """
  expect_report(text, expected)
}

test "an adoption isn't blamed if a co-heir's adoption would still come first" with scenarios {
  text = """
    1800-01-01 birth Hugh male
    1820-01-01 creation Oak for Hugh daughters-share
    1821-01-01 birth Ann female to Hugh
    1822-01-01 birth Adam male to Hugh
    1824-01-01 birth Beth female to Hugh
    1826-01-01 birth Cora female to Hugh
    1845-01-01 birth Eve female to Beth
    1847-01-01 birth Ned male to Cora
    1848-01-01 death Beth
    1849-01-01 adoption Eve by Adam
    1850-01-01 adoption Ned by Ann
    1855-01-01 death Adam
    1856-01-01 death Ann
    1860-01-01 death Hugh
    """
  expected = """
    Oak (daughters-share)
      Suspended since 1860-01-01, now among Eve; Cora
      History:
        1820-01-01 Hugh
        1860-01-01 (suspended among Eve; Cora)
      Line of succession:
        1. Eve (co-heir to 1/2)
        2. Cora (co-heir to 1/2)
        3. Ned
      Passed over:
        Hugh: died on 1860-01-01
        Ann: died on 1856-01-01
        Ned: claims through Ann, a daughter, and sons come first
        Adam: died on 1855-01-01
        Beth: died on 1848-01-01
    """
  expect_report(text, expected)
}

test "a bound relative is told of the first renunciation that bound them" with scenarios {
  text = """
    1800-01-01 birth Hugh male
    1820-01-01 creation Oak for Hugh males-only
    1822-01-01 birth Tom male to Hugh
    1824-01-01 birth Will male to Hugh
    1842-01-01 birth Adam male to Tom
    1843-01-01 birth Ben male to Tom
    1844-01-01 birth Carl male to Tom
    1845-01-01 birth Dora female to Tom
    1846-01-01 birth Ned male to Tom
    1865-01-01 birth Joe male to Adam
    1866-01-01 birth Kit male to Ned
    1867-01-01 death Adam
    1868-01-01 renunciation Ned of Oak with-descendants
    1870-01-01 renunciation Tom of Oak with-descendants
    1872-01-01 renunciation Carl of Oak
    1875-01-01 death Hugh
    1880-01-01 death Ben
    """
  expected = """
    Oak (males-only)
      Held by Will since 1875-01-01
      History:
        1820-01-01 Hugh
        1875-01-01 Will
      Line of succession: nobody
      Passed over:
        Hugh: died on 1875-01-01
        Tom: renounced on 1870-01-01
        Adam: died on 1867-01-01
        Joe: bound by the renunciation of Tom on 1870-01-01
        Ben: bound by the renunciation of Tom on 1870-01-01
        Carl: renounced on 1872-01-01
        Dora: a woman, and only men inherit
        Ned: renounced on 1868-01-01
        Kit: bound by the renunciation of Ned on 1868-01-01
    """
  expect_report(text, expected)
}

// --- Who is passed over after an award, and why ---

test "a relative is told of the earliest award that puts them behind" with scenarios {
  text = """
    {three_sisters}
    1852-01-01 birth Eve female to Beth
    1854-01-01 birth Fay female to Beth
    1860-01-01 death Hugh
    1862-03-01 award Oak to Beth
    1880-01-01 death Beth
    1885-07-01 award Oak to Fay
    1886-01-01 birth Guy male to Fay
    1890-01-01 renunciation Fay of Oak
    1891-01-01 death Ann
    """
  expected = """
    Oak (daughters-share)
      Held by Guy since 1890-01-01
      History:
        1830-01-01 Hugh
        1860-01-01 (suspended among Ann; Beth; Cora)
        1862-03-01 Beth (by award)
        1880-01-01 (suspended among Eve; Fay)
        1885-07-01 Fay (by award)
        1890-01-01 Guy
      Line of succession:
        1. Eve
        2. Tom
        3. Cora
      Passed over:
        Hugh: died on 1860-01-01
        Ann: died on 1891-01-01
        Tom: the title was awarded to Beth on 1862-03-01
        Beth: died on 1880-01-01
        Eve: the title was awarded to Fay on 1885-07-01
        Fay: renounced on 1890-01-01
        Cora: the title was awarded to Beth on 1862-03-01
    """
  expect_report(text, expected)
}

test "the holder's child isn't passed over, whatever other descent he has" with scenarios {
  text = """
    {three_sisters}
    1852-01-01 birth Eve female to Beth
    1860-01-01 death Hugh
    1870-01-01 death Beth
    1875-01-01 birth Kit male to Tom and Eve
    1876-05-01 award Oak to Eve
    """
  expected = """
    Oak (daughters-share)
      Held by Eve since 1876-05-01
      History:
        1830-01-01 Hugh
        1860-01-01 (suspended among Ann; Beth; Cora)
        1876-05-01 Eve (by award)
      Line of succession:
        1. Kit
        2. Ann
        3. Tom
        4. Cora
      Passed over:
        Hugh: died on 1860-01-01
        Ann: the title was awarded to Eve on 1876-05-01
        Tom: the title was awarded to Eve on 1876-05-01
        Beth: died on 1870-01-01
        Cora: the title was awarded to Eve on 1876-05-01
    """
  expect_report(text, expected)
}

test "an award outranks a son who is born later, and other reasons stay" with scenarios {
  text = """
    1770-01-01 birth Giles male
    1798-01-01 birth Maud female to Giles
    1800-01-01 birth Hugh male to Giles
    1810-01-01 creation Oak for Giles daughters-share
    1825-01-01 birth Ann female to Hugh
    1827-01-01 birth Beth female to Hugh
    1840-01-01 death Giles
    1852-01-01 birth Will male to Beth
    1862-01-01 death Hugh
    1862-03-01 award Oak to Beth
    1862-08-01 birth Piers male to Hugh
    """
  expected = """
    Oak (daughters-share)
      Held by Beth since 1862-03-01
      History:
        1810-01-01 Giles
        1840-01-01 Hugh
        1862-01-01 (suspended among Ann; Beth)
        1862-03-01 Beth (by award)
      Line of succession:
        1. Will
        2. Piers
        3. Ann
        4. Maud
      Passed over:
        Giles: died on 1840-01-01
        Maud: a daughter, and sons come first
        Hugh: died on 1862-01-01
        Ann: the title was awarded to Beth on 1862-03-01
        Piers: the title was awarded to Beth on 1862-03-01
    """
  expect_report(text, expected)
}

test "an heir whom an award put ahead is told that he died or is bound" with scenarios {
  text = """
    1800-01-01 birth Hugh male
    1820-01-01 creation Oak for Hugh daughters-share
    1822-01-01 birth Ann female to Hugh
    1824-01-01 birth Beth female to Hugh
    1848-01-01 birth Sam male to Beth
    1850-01-01 death Hugh
    1850-03-01 award Oak to Beth
    1850-06-01 birth Piers male to Hugh
    1860-01-01 birth Ned male to Beth
    1865-01-01 death Sam
    1870-01-01 renunciation Beth of Oak with-descendants
    """
  expected = """
    Oak (daughters-share)
      Held by Piers since 1870-01-01
      History:
        1820-01-01 Hugh
        1850-01-01 (suspended among Ann; Beth)
        1850-03-01 Beth (by award)
        1870-01-01 Piers
      Line of succession:
        1. Ann
      Passed over:
        Hugh: died on 1850-01-01
        Ann: a daughter, and sons come first
        Beth: renounced on 1870-01-01
        Sam: died on 1865-01-01
        Ned: bound by the renunciation of Beth on 1870-01-01
    """
  expect_report(text, expected)
}

test "an adoption into an award's branch is blamed for the title" with scenarios {
  text = """
    1800-01-01 birth Hugh male
    1820-01-01 creation Oak for Hugh daughters-share
    1822-01-01 birth Ann female to Hugh
    1824-01-01 birth Beth female to Hugh
    1850-01-01 death Hugh
    1850-03-01 award Oak to Beth
    1850-06-01 birth Piers male to Hugh
    1875-01-01 birth Ned male to Piers
    1880-01-01 adoption Ned by Beth
    1890-01-01 death Beth
    """
  expected = """
    Oak (daughters-share)
      Held by Piers since 1890-01-01
      History:
        1820-01-01 Hugh
        1850-01-01 (suspended among Ann; Beth)
        1850-03-01 Beth (by award)
        1890-01-01 Piers
      Line of succession:
        1. Ned
        2. Ann
      Passed over:
        Hugh: died on 1850-01-01
        Ann: a daughter, and sons come first
        Beth: died on 1890-01-01
        Ned: ranks lower, since a nearer descent by the adoption of Ned doesn't count
    """
  expect_report(text, expected)
}
