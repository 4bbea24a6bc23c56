// Tests that README.md's examples run as it shows them.
import ./helpers { example, score_of }
import ./keys { down }
import ./viewer { Viewer, stopped_time }

const readme_file: [u8] = embed "../README.md"

// The first example that has these words in it.
fn example_with(words: Str) -> Text {
  readme = readme_file.utf8_lossy()
  for piece in readme.split_text("```") {
    block = piece.strip_prefix("text\n") else continue
    if block.contains(words) { return block.trim_end() }
  }

  panic("no example has {words}")
}

fn trimmed(screen: Str) -> Text { screen.lines().map(line => line.trim_end()).join("\n") }

test "the first run goes as shown" {
  var viewer = Viewer(example())
  expect trimmed(viewer.press("{down}g15\r")) == example_with("stopped")
  expect stopped_time(viewer.press("n")) == "0:32.000"
}

test "the rehearsal goes as shown" {
  var viewer = Viewer(example())
  expect trimmed(viewer.press("{down}g15\rag17\rb<<<<<cc ")).contains(example_with("speed 75%"))
}

test "the sample scores load" {
  expect score_of(example_with(each("part Electronics", "part Cello"))).parts.size == 2
}
