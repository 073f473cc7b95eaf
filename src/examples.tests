// Reads the worked examples in test/examples, whose README.md says how to add one. They're run by
// main.tests.
const files: [(Str, Str)] = embed "../test/examples/"

pub const ward: Str = embed "../examples/ward.json"

// The command prints `output` when it's given this book and these options.
pub data Example { book: Text, options: Text, output: Text }

// A name is a path from test/examples, such as "floors/two_months.out".
pub fn example_names() -> List<Text> {
  files.map(file => Text(file.0)).filter(name => name.ends_with(".out"))
}

pub fn example_file(name: Str) -> Text {
  file = files.first_where(each => each.0 == name) else panic("that's in test/examples")
  file.1
}

pub fn example(name: Str) -> Example {
  (_, some(rest)) = example_file(name).cut_text("\n$ tmp/main ") else panic("it has a command")
  (command, some(output)) = rest.cut('\n') else panic("its command ends")
  (path, some(options)) = command.cut(' ') else panic("its command has options")
  Example { book: book_at(path), options, output }
}

// The path is from the top of the project.
fn book_at(path: Str) -> Text {
  if path == "examples/ward.json" { return ward }
  example_file(path.trim_prefix("test/examples/"))
}

test "every book in test/examples is run by some example" {
  for (name, _) in files {
    if name.ends_with(".out") or name == "README.md" { continue }
    expect example_names().any(each => example_file(each).contains(" test/examples/{name} "))
  }
}
