// These tests run the real main on a simulated machine.
import random
import tasks
import server/scenarios {
  CommandResult, read_file, read_file_bytes, run_command, start_command, write_file,
}

const lined_up = """
  size 600 1200
  tractor 100 60
  trailers 180
  start 300 900 90
  bay 300 50 90
  box 200 150 300 40 90
  """

const straight = "size 1600 600\ntractor 100 60\ntrailers 180\nstart 1000 300 0\nbay 50 300 0\n"

const semi = """
  size 6000 4000
  tractor 270 185
  trailers 560
  body 0 100 70 185
  body 1 110 250 190
  coupling 1 -35
  start 1200 2500 0
  bay 3000 0 90
  box 2730 460 920 190 90
  box 3270 460 920 190 90
  tolerance 15 3
  """

const drawbar = """
  size 7000 5000
  tractor 340 185
  trailers 210 370
  body 0 100 130 185
  body 1 -160 50 175
  body 2 90 100 185
  coupling 1 150
  start 1500 3000 0 20 -30
  bay 3500 100 90
  box 3200 400 800 185 90
  box 3800 400 800 185 90
  tolerance 15 3
  """

const center_axle = """
  size 8000 6000
  tractor 340 185
  trailers 430
  body 0 100 170 185
  body 1 -90 260 185
  coupling 1 120
  start 1500 3500 0 28
  bay 4000 100 90
  tolerance 15 3
  """

fn with_tool(scene: fn()) {
  scenarios.run(main, autostart: false, files: [("in", lined_up)], scene)
}

fn refusal(message: Str) -> CommandResult {
  CommandResult { exit_code: 2, stderr: "yard: {message}\n" }
}

fn kept(name: Str) -> CommandResult {
  refusal("--svg won't overwrite {name}, which is neither empty nor a drawing")
}

fn checked(length: Int, tail: Str, room: Str) -> CommandResult {
  CommandResult {
    exit_code: 0,
    stdout: "Length: {length} mm\nTail: {tail}\nRoom in the bay: {room}\n",
  }
}

// Returns the yard's lines before the first that begins with this text.
fn up_to(yard: Str, line: Str) -> Text { "{yard.cut_text("\n{line}").0}\n" }

test "it parks a rig from a file, or from standard input" with scenarios {
  with_tool(() => {
    result = run_command("in -m 1M")
    expect result.exit_code == 0 and result.stdout.contains("Parked: ")
    expect result.stdout.contains("\n  backward   65") and not result.stdout.contains("forward")
    expect run_command("--memory 1M", input: lined_up) == result
  })
}

test "`speed 100` is the same as no speed line" with scenarios {
  with_tool(() => {
    result = run_command("", input: straight + "speed 100\n")
    expect result == run_command("", input: straight) and result.exit_code == 0
    expect result.stdout == """
      ┌──────────────────────────────────────────────────────────────────────────────┐
      │                                                                              │
      │                                                                              │
      │                                                                              │
      │                                                                              │
      │                                                                              │
      │                                                                              │
      │  ⡤⠤⠤⠤⠤⠤⠤⠤⠤⡤⢤⠤⠤⠤⠤⢤⠤⠤⠤⠤⠤⠤⠤⠤⠤⠤⠤⠤⠤⠤⠤⠤⠤⠤⠤⠤⠤⡤⠤⠤⠤⠤⠤⠤⠤⠤⡤⡤⠤⠤⠤⠤⡄                       │
      │  ⡇⣀⣀⣀⣀⣀⣀⣀⣀⣇⣸⣀⣀⣀⣀⣸⣀⣀⣀⣀⣀⣀⣀⣀⣀⣀⣀⣀⣀⣀⣀⣀⣀⣀⣀⣀⣀⣇⣀⣀⣀⣀⣀⣀⣀⣀⣇⣇⣀⣀⣀⣀⡇                       │
      │  ⠉⠉⠉⠉⠉⠉⠉⠉⠉⠉⠉⠉⠉⠉⠉⠉                     ⠉⠉⠉⠉⠉⠉⠉⠉⠉⠉⠉⠉⠉⠉⠉⠁                       │
      │                                                                              │
      │                                                                              │
      │                                                                              │
      │                                                                              │
      │                                                                              │
      │                                                                              │
      └──────────────────────────────────────────────────────────────────────────────┘
      Parked: 0.2 mm and 0.1° from the mark, after 10.2 s.
        backward   755 mm
      Sharpest hitch: 0.3°, of 60.0° allowed.
      Poses searched: 189, in 1,435 of 65,536 KiB. Routes tried: 1.

      """
  })
}

test "a rig that starts parked takes no time, however slow it is" with scenarios {
  with_tool(() => {
    result = run_command("", input: "speed 20\n" + straight.replace("1000 300", "250 300"))
    expect result.exit_code == 0
    expect result.stdout == """
      ┌──────────────────────────────────────────────────────────────────────────────┐
      │                                                                              │
      │                                                                              │
      │                                                                              │
      │                                                                              │
      │                                                                              │
      │                                                                              │
      │  ⢠⠤⠤⠤⠤⠤⠤⠤⠤⡤⢤⠤⠤⠤⠤⢤                                                            │
      │  ⢸        ⡇⢸    ⢸                                                            │
      │  ⠈⠉⠉⠉⠉⠉⠉⠉⠉⠉⠉⠉⠉⠉⠉⠉                                                            │
      │                                                                              │
      │                                                                              │
      │                                                                              │
      │                                                                              │
      │                                                                              │
      │                                                                              │
      └──────────────────────────────────────────────────────────────────────────────┘
      Parked: 5.0 mm and 0.0° from the mark, after 0.0 s.
      Sharpest hitch: 0.0°, of 60.0° allowed.
      Poses searched: 0, in 0 of 65,536 KiB. Routes tried: 1.

      """
  })
}

test "the drawing has a track for every wheel, with y going up" with scenarios {
  with_tool(() => {
    expect run_command("in -m 1M --svg out.svg").exit_code == 0
    picture = read_file("out.svg") else panic("nothing was saved")
    expect picture.starts_with(`<svg xmlns="http://www.w3.org/2000/svg" viewBox="0 0 600.0 1200.0"`)
    expect picture.count("<polyline") == 6
    for start in ["275.0,200.0", "325.0,200.0", "275.0,300.0", "325.0,300.0", "275.0,480.0"] {
      expect picture.contains(`<polyline points="` + start)
    }
  })
}

test "the sketch is of the run that's reported" with scenarios {
  with_tool(() => {
    yard = yard_file.parse(lined_up)
    result = parking.park(yard, 1 << 20)
    expect run_command("in -m 1M").stdout
      == sketch.draw(yard, result.verdict.run(), false) + report.describe(yard, result, 1 << 20)
  })
}

test "the sketch has color only on a terminal, and not if NO_COLOR is set" with scenarios {
  with_tool(() => {
    expect run_command("in -m 0", has_terminal: true).stdout.contains("\u{1b}[31m")
    expect not run_command("NO_COLOR=1 in -m 0", has_terminal: true).stdout.contains("\u{1b}")
    expect not run_command("in -m 0").stdout.contains("\u{1b}")
  })
}

test "without a plan, the drawing has the yard and no tracks" with scenarios {
  with_tool(() => {
    expect run_command("in -m 0 --svg out.svg").exit_code == 4
    picture = read_file("out.svg") else panic("nothing was saved")
    expect picture.contains("180.0,900.0 180.0,1200.0") and not picture.contains("<polyline")
  })
}

test "a drawing that can't be saved exits with 3, after the rest is printed" with scenarios {
  flags = each("-m 0", "--check")
  with_tool(() => {
    result = run_command("{flags} --svg missing/out.svg", input: straight)
    expect result.exit_code == 3 and result.stderr.contains("missing")
    expect result.stdout == run_command(flags, input: straight).stdout
  })
}

// Returns the operand and the standard input for each way of giving a yard, when `--svg` names the
// file "mine". The yard may be that very file, or have been piped from it.
fn ways_to_give_a_yard(mine: Str) -> List<(Text, Text)> {
  [("mine", ""), ("in", ""), ("", mine), ("", lined_up)]
}

test "--svg leaves a yard or other text alone, wherever the yard comes from" with scenarios {
  utf16 = concat([[u8(0xff), 0xfe], lined_up.bytes.flat_map(byte => [byte, 0].map(half => half))])
  precious = each(
    concat([lined_up]),
    concat([lined_up.replace("size", "Size")]),
    concat(["My loading dock\n", lined_up]),
    concat(["coupling 1 5\n", lined_up]),
    concat(["speed 200\n", straight]),
    concat(["Start the drawing with <svg>.\n"]),
    concat(["\u{feff}"]),
    concat(["\u{feff} \n"]),
    utf16,
  )

  (flag, output) = (each("", "--check"), each("mine", "./mine"))
  with_tool(() => {
    write_file("mine", precious)
    for (file, input) in ways_to_give_a_yard(precious.utf8_lossy()) {
      expect run_command("{file} {flag} --svg {output}", input: input) == kept(output)
      expect read_file_bytes("mine") == precious
    }
  })
}

// Each file is some padding, then a first word, and then anything at all.
test "--svg replaces a drawing or an empty file, and no other" (seed: u32, rest: List<u8>)
    with scenarios {
  var rng = random.new(seed)
  blank = ["", " ", "\r\n\t", "\n".repeat(rng.between(4080, 4100))][rng.below(4)]
  padding = ["", "\u{feff}"][rng.below(2)] + blank
  others = [
    "<sv g",
    "<SVG",
    "<html>",
    "<?XML",
    "<!-- -->",
    "# <svg",
    "x\n<svg",
    "\u{0}<svg",
    "size",
    lined_up,
  ]
  (contents, may_replace) = match rng.below(8) {
    0 => (List<u8>(), true)
    1 => (concat([padding, ["", "<", "<sv", "<?xm"][rng.below(4)], " "]), false)
    2 => (concat([padding, [u8(rng.between(61, 238))], rest]), false)
    3 | 4 => (concat([padding, others[rng.below(others.size)], rest]), false)
    else => (concat([padding, ["<svg", "<?xml"][rng.below(2)], rest]), true)
  }

  flags = ["-m 0", "--check"][rng.below(2)]
  with_tool(() => {
    fresh = run_command("in {flags} --svg new")
    write_file("mine", contents)
    if may_replace {
      expect run_command("in {flags} --svg mine") == fresh and read_file("mine") == read_file("new")
    } else {
      for (file, input) in ways_to_give_a_yard(contents.utf8_lossy()) {
        expect run_command("{file} {flags} --svg mine", input: input) == kept("mine")
        expect read_file_bytes("mine") == contents
      }
    }
  })
}

test "--svg replaces an empty file, its own drawing and an edited one" with scenarios {
  with_tool(() => {
    write_file("out.svg", each("", "\u{feff}\n <?xml version=\"1.0\"?>\n<svg/>\n"))
    expect run_command("--check --svg out.svg", input: semi) == checked(1145, "425 2500", "yes")
    expect run_command("--check --svg out.svg", input: drawbar) == checked(1270, "690 2990", "yes")
    expect read_file("out.svg") is some(picture) and picture.contains("0 0 7000.0 5000.0")
  })
}

test "--svg doesn't replace a file that was saved after the tool started" with scenarios {
  flags = each("-m 0", "--check")
  with_tool(() => {
    tool = start_command("{flags} --svg mine")
    _ = tasks.sleep(1s)
    write_file("mine", lined_up)
    tool.type_text(lined_up)
    tool.close_input()
    expect tool.wait_for_exit(1s) == 2 and tool.stdout() == "" and read_file("mine") == lined_up
  })
}

test "running out of memory has its own words and exit code" with scenarios {
  with_tool(() => {
    result = run_command("in --memory 1K")
    expect result.exit_code == 4
    expect result.stdout.ends_with("""
      Out of search memory: there may still be a way to park, so try a larger --memory.
      Poses searched: 0, in 0 of 1 KiB. Routes tried: 0.

      """)
  })
}

test "without a plan, the sketch shows the rig at its start and in the bay" with scenarios {
  with_tool(() => {
    result = run_command("--memory 1K", input: straight)
    expect result.exit_code == 4
    expect result.stdout == """
      ┌──────────────────────────────────────────────────────────────────────────────┐
      │                                                                              │
      │                                                                              │
      │                                                                              │
      │                                                                              │
      │                                                                              │
      │                                                                              │
      │  ⡤⠤⠤⠤⠤⠤⠤⠤⠤⡤⢤⠤⠤⠤⠤⢤                     ⡤⠤⠤⠤⠤⠤⠤⠤⠤⡤⡤⠤⠤⠤⠤⡄                       │
      │  ⡇        ⡇⢸    ⢸                     ⡇        ⡇⡇    ⡇                       │
      │  ⠉⠉⠉⠉⠉⠉⠉⠉⠉⠉⠉⠉⠉⠉⠉⠉                     ⠉⠉⠉⠉⠉⠉⠉⠉⠉⠉⠉⠉⠉⠉⠉⠁                       │
      │                                                                              │
      │                                                                              │
      │                                                                              │
      │                                                                              │
      │                                                                              │
      │                                                                              │
      └──────────────────────────────────────────────────────────────────────────────┘
      Out of search memory: there may still be a way to park, so try a larger --memory.
      Poses searched: 0, in 0 of 1 KiB. Routes tried: 0.

      """
  })
}

test "the budget is 64M unless it's given" with scenarios {
  with_tool(() => { expect run_command("in").stdout.contains(" of 65,536 KiB. ") })
}

test "finding no plan exits with 1" with scenarios {
  with_tool(() => {
    result = run_command("", input: lined_up + "\nbox 300 300 5 5")
    expect result.exit_code == 1 and result.stdout.contains("No plan found: plans end with")
  })
}

test "a bay with a box in it isn't searched for, and the sketch shows why" with scenarios {
  with_tool(() => {
    result = run_command("", input: straight + "box 200 300 10 10\n")
    expect result.exit_code == 1
    expect result.stdout == """
      ┌──────────────────────────────────────────────────────────────────────────────┐
      │                                                                              │
      │                                                                              │
      │                                                                              │
      │                                                                              │
      │                                                                              │
      │                                                                              │
      │  ⡤⠤⠤⠤⠤⠤⠤⠤⠤⡤⢤⠤⠤⠤⠤⢤                     ⡤⠤⠤⠤⠤⠤⠤⠤⠤⡤⡤⠤⠤⠤⠤⡄                       │
      │  ⡇      ⠘ ⡇⢸    ⢸                     ⡇        ⡇⡇    ⡇                       │
      │  ⠉⠉⠉⠉⠉⠉⠉⠉⠉⠉⠉⠉⠉⠉⠉⠉                     ⠉⠉⠉⠉⠉⠉⠉⠉⠉⠉⠉⠉⠉⠉⠉⠁                       │
      │                                                                              │
      │                                                                              │
      │                                                                              │
      │                                                                              │
      │                                                                              │
      │                                                                              │
      └──────────────────────────────────────────────────────────────────────────────┘
      No plan found: plans end with the rig straight and in line with the mark, where it doesn't fit.
      Poses searched: 0, in 0 of 65,536 KiB. Routes tried: 0.

      """
  })
}

test "a rig that's walled off from its bay is only told that the search gave up" with scenarios {
  with_tool(() => {
    result = run_command("", input: lined_up + "\nbox 300 400 600 1")
    expect result.exit_code == 1 and result.stderr == ""
    expect result.stdout.contains(
      "┘\nNo plan found: the search gave up, though finer driving might still do it.\nPoses searched"
    )
  })
}

test "it says why routes were rejected" with scenarios {
  with_tool(() => {
    result = run_command("-m 20K", input: lined_up + "\ntolerance 0 0")
    expect result.exit_code == 4
    expect result.stdout.ends_with("because the rig stopped outside the bay's tolerance.\n")
  })
}

test "bad input exits with 2" with scenarios {
  with_tool(() => {
    expect run_command("x") == refusal("\"x\": no such file or folder")
    expect run_command("in -m lots") == refusal("--memory needs a size, such as 64M")
    expect run_command("", input: "size 1") == refusal("line 1: expected size WIDTH DEPTH")
    expect run_command("", input: "") == refusal("a line is missing: size WIDTH DEPTH")
    expect run_command("", input: straight.replace("1000 300 0", "1000 300 0 -45") + "hitch 45 2\n")
      == refusal("line 4: a hitch starts at its limit, or past it")
    expect run_command("--help").stdout.contains("usage")
  })
}

test "a real rig's bad input is refused, with or without --check" with scenarios {
  flag = each("", "--check")
  touches = "the rig starts against a box, the table's edge or itself"
  with_tool(() => {
    expect run_command(flag, input: center_axle.replace("0 28", "0 32"))
      == refusal("line 7: {touches}")

    on_the_bar =
      up_to(drawbar, "start") + "start 1500 3000 0\nbay 3500 100 90\nbox 1305 3000 10 10\n"
    expect run_command(flag, input: on_the_bar) == refusal("line 8: {touches}")

    too_far = up_to(semi, "body") + "start 1200 2500 0\nbay 3000 50 90\ncoupling 1 136\n"
    expect run_command(flag, input: too_far)
      == refusal("line 6: the offset has to be from -67.5 to 135")

    expect run_command("in {flag} -m lots") == refusal("--memory needs a size, such as 64M")
  })
}

test "a bad speed line is refused, with or without --check" with scenarios {
  flag = each("", "--check")
  with_tool(() => {
    for (input, message) in [
      (straight + "speed 19\n", "line 6: the top speed has to be from 20 to 500"),
      ("speed 501\n" + straight, "line 1: the top speed has to be from 20 to 500"),
      (straight + "speed 150.5\n", "line 6: the top speed has to be a whole number"),
      (straight + "speed 200 100\n", "line 6: expected speed TOP"),
      ("speed 200\n" + straight + "speed 200\n", "line 7: there's already a speed line"),
    ] {
      expect run_command(flag, input: input) == refusal(message)
    }
  })
}

test "--check prints the length, the tail and whether there's room" with scenarios {
  with_tool(() => {
    expect run_command("--check", input: straight) == checked(310, "805 300", "yes")
    expect run_command("--check", input: semi) == checked(1145, "425 2500", "yes")
    expect run_command("--check", input: drawbar) == checked(1270, "690 2990", "yes")
    expect run_command("--check", input: center_axle) == checked(1250, "771 3824", "yes")

    blocked = up_to(semi, "bay") + "bay 3000 50 90\nbox 3000 1195 400 30\n"
    expect run_command("--check", input: blocked) == checked(1145, "425 2500", "no")

    plain = "size 3000 2000\ntractor 100 60\ntrailers 180 160\nstart 600 1000 0\nbay 1500 200 90\n"
    expect run_command("--check", input: plain) == checked(470, "245 1000", "yes")
  })
}

test "--check prints the same at any speed" with scenarios {
  with_tool(() => {
    expect run_command("--check", input: semi + "\nspeed 500\n") == checked(1145, "425 2500", "yes")
  })
}

test "--check says that there's no room just when a normal run does" with scenarios {
  // In the last yard the rig starts parked, 5 mm to one side of a mark that it wouldn't fit on.
  beside = lined_up + "\nbox 268 200 10 10"
  (input, has_room) = each(
    (lined_up[..], true),
    (lined_up + "\nbox 300 45 10 10", true),
    (lined_up + "\nbox 300 56 10 10", false),
    (beside, false),
    (beside.replace("300 900 90", "305 245 90"), true),
  )

  with_tool(() => {
    expect run_command("--check", input: input).stdout.ends_with(": yes\n") == has_room
    expect run_command("-m 0", input: input).stdout.contains("doesn't fit") != has_room
  })
}

test "the tolerance makes room ahead of the mark, but not beside it" with scenarios {
  with_tool(() => {
    expect run_command("--check", input: straight.replace("bay 50", "bay -6"))
      == checked(310, "805 300", "yes")

    roomy = "size 3000 2000\ntractor 100 60\ntrailers 180\nstart 900 1000 0\n"
    expect run_command("--check", input: roomy + "bay 10 30 0\ntolerance 50 3\n")
      == checked(310, "705 1000", "no")
  })
}

test "a yard may have a byte order mark, CR LF and comments, and lines in any order"
    with scenarios {
  with_tool(() => {
    write_file(
      "my.yard",
      "\u{feff}# My yard\r\nbay 50 300 0   # by the wall\r\n\r\nstart 1000 300 0 30\r\n"
        + "trailers 180\r\ntractor 100 60\r\nsize 1600 600\r\n",
    )

    expect run_command("my.yard --check") == checked(310, "831 398", "yes")
  })
}

test "--check draws the yard as a run without a plan does" with scenarios {
  with_tool(() => {
    expect run_command("--check --svg checked.svg", input: drawbar)
      == checked(1270, "690 2990", "yes")
    expect run_command("-m 0 --svg run.svg", input: drawbar).exit_code == 4
    expect read_file("checked.svg") is some(picture) and read_file("run.svg") == picture
  })
}
