const readme: Str = embed "../README.md"
const program: Str = embed "main.stet"

test "README.md shows this program, and what it prints" {
  expect main() == 0
  [call] = Console.print.calls else panic("it prints once")
  expect readme.contains("```stet\n{program}```")
  expect readme.contains("It prints:\n\n```\n{call.args.t}\n```")
}
