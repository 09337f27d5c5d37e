// A scene runs the real main on a simulated machine, which has a mission in the folder m/. These
// helpers put one there, and say what the command should answer.
import server/scenarios { CommandResult, read_file, run_command, write_file }
import ../main
import ../model

const example = embed "../../example/"
pub const expected_summary: Str = embed "../../test/expected/summary.txt"
pub const on_arrival = "m --until 2027-01-06T15:00+03:00"

pub fn with_example(scene: fn()) {
  scenarios.run(main.main, autostart: false, () => {
    for (name, contents) in example { write_file("m/{name}", contents) }
    scene()
  })
}

pub fn add_row(path: Str, row: Str) {
  before = read_file(path) else panic("the example has that file")
  write_file(path, "{before}{row}\n")
}

pub fn refusal(message: Str) -> CommandResult {
  CommandResult { exit_code: 2, stderr: "heat-budget: {message}\n" }
}

pub fn verdict(exit_code: u8, printed: Str) -> CommandResult {
  CommandResult { exit_code, stdout: "{printed}\n" }
}

// A mission that carries propofol on 2027-01-04. Its rows leave out the date.
pub data Day {
  places: List<Text>,
  packing: List<Text>,
  readings: List<Text>,
  limits: Text = "2,40,25,2h,25,4h",
  decisions: List<Text> = [],
}

// A place's readings on the hour, from the hour `first` on.
pub fn hourly(place: Str, first: Int, celsius: Str) -> List<Text> {
  values = celsius.words().list()
  List.filled_by(values.size, index => "{(first + index).zero_pad(2)}:00Z,{place},{values[index]}")
}

fn dated(rows: [Text]) -> Text { rows.map(row => "2027-01-04T{row}\n").join("") }

pub fn Day.play(self, scene: fn()) {
  columns = "product,absolute_min,absolute_max,hot_above,max_hot_time,max_mkt,max_unknown_time"
  scenarios.run(main.main, autostart: false, () => {
    write_file("m/allowances.csv", "{columns}\npropofol,{@limits}\n")
    write_file("m/places.csv", "place,logs_every\n{@places.join("\n")}\n")
    write_file("m/packing.csv", "time,action,item,into,product,from\n{dated(@packing)}")
    write_file("m/logs/all.csv", "time,place,celsius\n{dated(@readings)}")
    if @decisions.size > 0 {
      write_file("m/decisions.csv", "{model.decision_columns}\n{dated(@decisions)}")
    }

    scene()
  })
}

// The carton A is in a store that stays at 20 °C. The theatre's readings begin at 01:00.
pub fn operating_day(theatre: Str, packing: [Text], decisions: [Text] = []) -> Day {
  Day {
    limits: "2,40,25,2h,35,1h",
    places: ["store,1h", "theatre,1h", "bag,1h", "cart,"],
    packing: [copy "00:00Z,receive,A,store,propofol,", "00:00Z,move,bag,theatre,,"] + packing,
    readings: hourly("store", 0, "20 ".repeat(10)) + hourly("theatre", 1, theatre),
    decisions,
  }
}

pub const at_nine = "m --until 2027-01-04T09:00Z"

// The last line of the review at 09:00.
pub fn offered() -> Text {
  lines = run_command(at_nine).stdout.lines().map(line => copy line)
  lines[lines.size - 1]
}

// The figures in a lot's row at 09:00.
pub fn figures(lot: Str) -> Text {
  printed = run_command("{at_nine} --lot {lot}").stdout
  printed.lines()[5].words().list()[2..].join(" ")
}
