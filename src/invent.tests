import ./script { Script }
import ./simulation { Settings }

type LaptopCount = Int where 1 <= it <= 5

// Returns the lines that playing the script prints.
fn output_of(plan: Plan, tolerance: Int) -> List<Text> {
  var survey = Script(), lines = List<Text>()
  write_script(plan, line => survey.add_line(line) catch bad { panic("{bad.reason}") })
  settings = Settings { tolerance, seed: plan.seed, prints_messages: false, prints_audits: false }
  simulation.run(survey, settings, line => lines.push(line))
  lines
}

fn final_headings(lines: [Text]) -> List<Text> {
  end = lines.find("end of script") else panic("every run has an end")
  lines[end..].filter(line => line.starts_with("=="))
}

test "perfect measurements close every loop exactly, on every laptop" (
  seed: Int,
  laptops: LaptopCount,
) {
  lines = output_of(Plan { seed, laptops, scans: 25, noise: 0, mistakes: 0 }, 0)
  owners = List.filled_by(laptops, laptop_name).join(", ")
  expect final_headings(lines) == ["== {owners}: 26 scans in 1 group, 0 loops over 0 mm"]
}

test "laptops agree in the end, despite mistakes and retractions" (
  seed: Int,
  laptops: LaptopCount,
) {
  lines = output_of(Plan { seed, laptops, scans: 25, mistakes: 40 }, 10)
  headings = final_headings(lines)
  expect headings.size == 1 and headings[0].contains("26 scans in 1 group")
  expect not lines.any(line => line.contains("can't retract"))
}

test "every loop that's reported has one of the planted mistakes in it" {
  plan = Plan { seed: each(1..6), scans: 40, noise: 0, mistakes: 25 }
  var planted = List<Text>()
  write_script(plan, line => if line.cut_text("# ").1 is some(remark) {
    planted.push("({remark.cut(' ').0})")
  })

  lines = output_of(plan, 0)
  expect lines.any(line => line.starts_with("loop"))
  for at, line in lines {
    if line.starts_with("loop") { expect planted.any(id => lines[at + 1].contains(id)) }
  }
}
