// Keeps README.md's examples true.
import server/scenarios { run_command, write_file }
import ../main { with_example }

const readme: [u8] = embed "../../README.md"
const example = embed "../../example/"

test "README.md's commands succeed in order, and print what it shows after them" with scenarios {
  with_example(() => {
    for (name, bytes) in example { write_file("example/{name}", bytes) }
    write_file("tmp/routes", "")

    var printed = "", commands = 0
    for paragraph in readme.utf8_lossy().split_text("\n\n") {
      indented = paragraph.strip_prefix("    ") else continue
      shown = indented.replace("\n    ", "\n")
      (_, some(arguments)) = shown.cut_text("tmp/routes ") else {
        expect printed.contains("{shown}\n")
        continue
      }

      result = run_command(arguments)
      expect result.exit_code == 0
      printed = result.stdout
      commands += 1
    }

    expect commands == 5
  })
}
