// These tests run the real main on a simulated machine.
import server/scenarios { CommandResult, run_command, start_command, write_file }

const season_json: [u8] = embed "../examples/season.json"
const events_json: [u8] = embed "../examples/events.json"
const report_text: [u8] = embed "../examples/report.txt"

fn with_tool(scene: fn()) {
  scenarios.run(main, autostart: false, () => {
    write_file("season", season_json)
    write_file("events", events_json)
    scene()
  })
}

test "the example, as tables" with scenarios {
  with_tool(() => {
    expect run_command("season events") == CommandResult { stdout: report_text.utf8_lossy() }
  })
}

test "the example, as JSON" with scenarios {
  with_tool(() => {
    answer = json.try_decode<Report>(run_command("season events --json").stdout)
      else panic("it's a report")
    expect answer.declared.map(row => row.rate) == [54, 36]
    expect answer.events[0] is :revision(first) and first.pools.map(pool => pool.after.rate) == [38]
    expect answer.carried == Map.of_pairs([("achieng", -2100), ("baraka", -4569)])
  })
}

test "a deficit is shown, beside the guaranteed rate and the empty reserve" with scenarios {
  with_tool(() => {
    write_file("poor", season_json.replace(`"amount": 1000,`, `"amount": 41000,`))
    lines = run_command("poor").stdout.lines().map(line => line.words().list().join(" "))
    expect lines[2..4] == [
      "Pool Rate/kg Income Deficit Payouts Costs To reserve Reserve",
      "fine 25.00 70,000 1,000 25,000 50,000 -4,000 0",
    ]
  })
}

fn refused(message: Str) -> CommandResult {
  CommandResult { exit_code: 1, stderr: "teapool: {message}\n" }
}

test "bad input is named, and no figures are printed" with scenarios {
  with_tool(() => {
    write_file("bad", season_json.replace("D2", "D1"))
    expect run_command("bad") == refused(`the season: delivery "D1" is given twice`)

    write_file("bad", events_json.replace("Kapkoros", "x"))
    expect run_command("season bad")
      == refused(`revision "R2": center "x" has no deliveries in that period`)

    write_file("bad", events_json.replace("P1", "R1"))
    expect run_command("season bad") == refused(`payments "R1": event "R1" is given twice`)

    write_file("bad", events_json.replace("from", "form"))
    expect run_command("season bad")
      == refused(`bad: "[1].changes[0]": line 6: form isn't allowed here. Did you mean from?`)

    expect run_command("x")
      == CommandResult { exit_code: 2, stderr: "teapool: \"x\": no such file or folder\n" }
    expect run_command("").exit_code == 2
  })
}

test "tea that's sold twice is refused, and its batch is named" with scenarios {
  with_tool(() => {
    resale = `{"type":"add_sale","id":"S5","buyer":"Nile Packers","tea":{"B3":400},"price":60000}`
    write_file("bad", `[{"type":"revision","id":"R1","changes":[` + resale + "]}]")
    expect run_command("season bad")
      == refused(`revision "R1": batch "B3" would have more tea paid for than it made`)
  })
}

test "a reader that goes away ends the tool with 141" with scenarios {
  with_tool(() => {
    process = start_command("season")
    process.close_output()
    expect process.wait_for_exit(1m) == 141
  })
}

// The example's events, and then these.
fn events_then(more: [Str]) -> Text {
  "{events_json.utf8_lossy().trim().trim_suffix("]")}, {more.join(", ")}]"
}

const close_json = `{"type":"close","id":"2026"}`

const handover_json = `{"id":"2026","pools":{"fine":6000,"standard":9016},`
  + `"balances":{"achieng":-2100,"baraka":-4569}}`

test "a close is shown where it's made" with scenarios {
  with_tool(() => {
    write_file("closed", events_then([close_json, `{"type":"close","id":"again"}`]))
    expect run_command("season closed").stdout.cut_text("20,153        0\n\n").1 == """
      == Handed over 2026 ==

      Pool      Amount
      fine       6,000
      standard   9,016

      Grower   Balance
      achieng   -2,100
      baraka    -4,569

      == Handed over again ==

      Pool      Amount
      fine           0
      standard       0

      No balances.

      == Carried forward ==

      No adjustments.

      """

    write_file("closed", events_then([close_json]))
    expect run_command("season closed --json").stdout
      .ends_with(`{"type":"close","handover":` + handover_json + `}],"carried":{}}` + "\n")
  })
}

test "--handover prints only the last handover, and fails if there's none" with scenarios {
  with_tool(() => {
    options = each("--handover", "--handover --json")
    expect run_command("season events {options}")
      == refused("the season hasn't been closed, so it has no handover")

    write_file("closed", events_then([close_json]))
    expect run_command("season closed {options}") == CommandResult { stdout: "{handover_json}\n" }

    later = [close_json, `{"type":"close","id":"b"}`, `{"type":"revision","id":"c","changes":[]}`]
    write_file("closed", events_then(later))
    expect run_command("season closed {options}").stdout
      == `{"id":"b","pools":{"fine":0,"standard":0},"balances":{}}` + "\n"
  })
}

test "a refused close, or a payment run after one, is named" with scenarios {
  with_tool(() => {
    write_file("bad", events_then([close_json, close_json]))
    expect run_command("season bad") == refused(`close "2026": event "2026" is given twice`)

    write_file("bad", events_then([close_json, `{"type":"payments","id":"P2","payments":[]}`]))
    expect run_command("season bad --handover") == refused(`payments "P2": the season is closed`)
  })
}

// The example season with no reserves of its own, which opens with this handover.
fn next_season(opening: Str = handover_json) -> Text {
  season_json.utf8_lossy()
    .replace(`"reserve": 4000, `, "")
    .replace(`"reserve": 1000, `, "")
    .replace(`"policy"`, `"brought_forward": ` + opening + `, "policy"`)
}

test "an opening handover is shown first, and isn't one that the book made" with scenarios {
  with_tool(() => {
    write_file("next", next_season())
    expect run_command("next").stdout.cut_text("\n\n== Declared payout").0 == """
      == Brought forward 2026 ==

      Pool      Amount
      fine       6,000
      standard   9,016

      Grower   Balance
      achieng   -2,100
      baraka    -4,569
      """

    expect run_command("next --json").stdout.starts_with(`{"brought_forward":` + handover_json)
    expect not run_command("season --json").stdout.contains("brought_forward")
    expect run_command("next --handover").exit_code == 1
  })
}

test "a handover that would lose a balance isn't read" with scenarios {
  with_tool(() => {
    write_file("bad", next_season(handover_json.replace("baraka", "achieng")))
    expect run_command("bad") == refused(`bad: "brought_forward.balances.*, line 2": appears twice`)

    write_file("bad", next_season(handover_json.replace("baraka", " ")))
    expect run_command("bad")
      == refused(`bad: "brought_forward.balances": can't have a blank grower`)

    write_file("bad", next_season(handover_json.replace("baraka", "baraka ")))
    expect run_command("bad") == refused(
      `bad: "brought_forward.balances": can't have a name that begins or ends with white space`
    )

    write_file("bad", next_season(`{"id":"2026","pools":{}}`))
    expect run_command("bad") == refused(`bad: "brought_forward.balances": is needed`)
  })
}

const late_json = `{"id":"late","pools":{"fine":-6000,"standard":0},"balances":{"achieng":50}}`
const bring_json = `{"type":"bring_forward","handover":` + late_json + `}`

test "a later handover is shown with the pools that it reaches, and comes in once" with scenarios {
  with_tool(() => {
    write_file("next", next_season())
    write_file("late", "[{bring_json}]")
    expect run_command("next late").stdout.cut_text("43,218\n\n").1 == """
      == Brought forward late ==

      Pool      Amount
      fine      -6,000
      standard       0

      Grower   Balance
      achieng       50

      Pool          Rate/kg  Income  Deficit  Payouts   Costs  To reserve  Reserve
      fine, before    54.00  70,000        0   54,000  10,000       6,000   12,000
      fine, after     53.00  70,000        0   53,000  16,000       1,000    7,000

      Grower   Pool  Old kg  New kg  For weight  For rate  Adjustment
      achieng  fine  600.00  600.00           0      -600        -600
      baraka   fine  400.00  400.00           0      -400        -400

      == Carried forward ==

      Grower   Balance
      achieng   -2,650
      baraka    -4,969

      """

    write_file("bad", "[{bring_json}, {bring_json}]")
    expect run_command("next bad") == refused(`handover "late": event "late" is given twice`)
  })
}

test "a later handover, as JSON" with scenarios {
  with_tool(() => {
    write_file("next", next_season())
    write_file("late", "[{bring_json}]")
    output = run_command("next late --json").stdout
    expect output.contains(
      `{"type":"bring_forward","handover":` + late_json + `,"pools":[{"before"`
    )
    expect output.contains(`}]}],"adjustments":{"achieng":-600,"baraka":-400}}],"carried"`)

    // A pool is shown even if only its reserve changes.
    write_file("late", "[{bring_json.replace("-6000", "1")}]")
    answer = json.decode<Report>(run_command("next late --json").stdout)
    expect answer.events[0] is :bring_forward(brought)
      and brought.pools.map(pool => pool.after.closing_reserve) == [12_001]
  })
}

const shares_json = `{"type":"final_shares","id":"F1"}`

test "the run of final shares is shown as a payment run is" with scenarios {
  with_tool(() => {
    write_file("shares", "[{shares_json}]")
    expect run_command("season shares").stdout.cut_text("43,218\n\n").1 == """
      == Final shares F1 ==

      Grower   Advance  Final share  Adjustment    Paid  Carried
      achieng        0       17,400           0  17,400        0
      baraka         0       24,392           0  24,392        0
      chebet         0       19,208           0  19,208        0

      == Carried forward ==

      No adjustments.

      """

    expect run_command("season shares --json").stdout.contains(
      `"events":[{"type":"final_shares","id":"F1","payslips":[{"grower":"achieng","advance":0,`
        + `"final_share":17400,"adjustment":0,"paid":17400,"carried":0},{"grower":"baraka",`
    )
  })
}

test "a refused run of final shares is named" with scenarios {
  with_tool(() => {
    write_file("bad", "[{shares_json}, {shares_json.replace("F1", "F2")}]")
    expect run_command("season bad")
      == refused(`final shares "F2": final shares have already been paid`)

    write_file("bad", events_then([shares_json]))
    expect run_command("season bad")
      == refused(`final shares "F1": final shares have already been paid`)

    write_file("bad", "[{close_json}, {shares_json}]")
    expect run_command("season bad") == refused(`final shares "F1": the season is closed`)
  })
}

// A season and its events, for each place where a grower's name can be given.
fn files_naming(grower: Str) -> List<(Text, Text)> {
  (season, name) = (season_json.utf8_lossy(), json.encode(grower))
  handover = `{"id":"2026","pools":{},"balances":{NAME:-100}}`
  revision = `[{"type":"revision","id":"R1","changes":[CHANGE]}]`
  added = `{"type":"add_delivery","id":"D5","grower":NAME,"center":"Litein",`
    + `"date":"2026-06-01","batch":"B1","kg":5}`
  files: List<(Text, Text)> = [
    (season, `[{"type":"payments","id":"P1","payments":[{"grower":NAME,"final_share":17400}]}]`),
    (season.replace(`"achieng"`, "NAME"), "[]"),
    (season, revision.replace("CHANGE", added)),
    (
      season,
      revision.replace("CHANGE", `{"type":"correct_delivery","delivery":"D1","grower":NAME}`),
    ),
    (next_season(handover), "[]"),
    (season, `[{"type":"bring_forward","handover":` + handover + "}]"),
  ]

  files.map(((first, later)) => (first.replace("NAME", name), later.replace("NAME", name)))
}

fn run_naming(grower: Str, place: Int) -> CommandResult {
  (season, events) = files_naming(grower)[place]
  write_file("named", season)
  write_file("naming", events)
  run_command("named naming")
}

test "a name with a stray space is refused, wherever it's given" with scenarios {
  with_tool(() => {
    place = each(0..files_naming("").size)
    expect run_naming("mary achieng", place).exit_code == 0

    answer = run_naming(each("achieng ", " achieng", "achieng\t"), place)
    expect (answer.exit_code, answer.stdout) == (1, "")
    expect answer.stderr.contains("with white space")
  })
}

table Piece  | letters: Str | is_seen: Bool {
  word       | "achieng"    | true
  accent     | "ũ"          | true
  ideograph  | "茶"         | true
  space      | " "          | false
  tab        | "\t"         | false
  new_line   | "\n"         | false
  vertical   | "\u{b}"      | false
  no_break   | "\u{a0}"     | false
  wide       | "\u{3000}"   | false
  zero_width | "\u{200b}"   | false
  order_mark | "\u{feff}"   | false
}

fn can_read(season: Str, events: Str) -> Bool {
  _ = json.decode_strict<Season>(season) catch _ { return false }
  _ = json.decode_strict<List<Event>>(events) catch _ { return false }
  true
}

test "a name is taken just if its first and last characters can be seen" (pieces: List<Piece>) {
  is_sound = pieces.first()?.is_seen == true and pieces.last()?.is_seen == true
  for (season, events) in files_naming(pieces.map(piece => piece.letters).join("")) {
    expect can_read(season, events) == is_sound
  }
}

test "a blank name is refused as blank" with scenarios {
  with_tool(() => {
    expect run_naming(each("", " "), each(0..files_naming("").size)).stderr.contains("blank")
  })
}
