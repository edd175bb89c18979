// Runs each script in README.md, and looks for the lines that the next block says it prints.
import server/scenarios
import ../main { output_of }

const readme: [u8] = embed "../../README.md"

with scenarios

test "README.md's scripts print what it shows" {
  text = readme.utf8_lossy()
  blocks = text.split_text("```").list().chunks(2).filter_map(pair => pair.get(1))
  var count = 0
  for at, block in blocks {
    (command, some(rest)) = block.cut_text(" <<'END'\n") else continue
    output = output_of(command.trim_prefix("sh\ntmp/main "), rest.trim_suffix("END\n"))
    expect "\n{output}".contains(blocks[at + 1].trim_prefix("text"))
    count += 1
  }

  expect count == text.count("```text") and count > 0
}
