test "a program, assembled by hand" {
  source = """
    # Emits two characters.
    show text
    fn pair first
      emit first   # a comment
      emit '#'

    fn main
    again:
      x = draw 9
      assume x != ' '
      if x > 9 goto again
      call pair x
    """
  program = assemble(source, :generator)
  expect program.code == [
    :emit(0),
    :emit(1),
    :leave(2),
    :draw(0, 2),
    :jump_if_unequal(0, 3, 6),
    :discard,
    :jump_if_less(2, 0, 3),
    :call(1, 0, 0),
    :leave(4),
  ]
  expect program.lines == [4, 5, 5, 9, 10, 10, 11, 12, 12]
  expect program.functions.map(function => function.registers) == [[0, 35, 0], [0, 0, 9, 32, 0]]
  expect program.arguments == [0] and program.main == 1 and program.shows_text
}

fn refusal(source: Str, role: Role) -> Text {
  _ = assemble(source, role) catch e { return "{e.line}: {e.message}" }
  "accepted"
}

test refusal {
  "", :check                              => "1: there's no function named main"
  "x = 1", :check                         => "1: expected a line such as: fn main"
  "show text\nfn main", :check            => "1: expected a line such as: fn main"
  "\nfn main x", :check                   => "2: main can't have parameters"
  "fn main\nfn main", :check              => "2: there's already a function named main"
  "fn main\nfn f a a", :check             => "2: there are two parameters named a"
  "fn main\nfn 2f", :check                => "2: 2f isn't a name"
  "fn main\n5 = 1", :check                => "2: 5 isn't a name"
  "fn main\n:", :check                    => "2:  isn't a name"
  "fn main\na:\na:", :check               => "3: there's already a label named a"
  "fn main\ngoto a\nfn f\na:", :check     => "2: this function has no label named a"
  "fn main\ncall f", :check               => "2: there's no function named f"
  "fn main\ncall f\nfn f a", :check       => "2: f takes 1 argument"
  "fn main\nx = 1 ** 2", :check           => "2: ** isn't one of + - * / % & | ^ << >>"
  "fn main\nassume 1 <> 2", :check        => "2: <> isn't one of == != < <= > >="
  "fn main\nassert 1", :check             => "2: this isn't an instruction"
  "fn main\nx =", :check                  => "2: this isn't an instruction"
  "fn main\nx = draw 1", :check           => "2: only a generator can draw"
  "fn main\nemit 1", :check               => "2: only a generator can emit"
  "fn main\nassert 1 == 1", :generator    => "2: only a check can assert"
  "fn main\nsize = 1", :check             => "2: size is an instruction, so it can't be a variable"
  "fn main\ncall = 1", :check             => "2: call is an instruction, so it can't be a variable"
  "fn main\r\nx = y\r\ny = 1\r\n", :check => "accepted"
}

test "an operand has to be a number that fits, or a variable" {
  word = each("typo", "9223372036854775808", "'é'", "'ab'", "'a'b")
  expect refusal("fn main\nx = {word}", :check)
    == "2: {word} isn't a 64-bit number, or a variable that this function sets"
}

test "however its lines end, a program is refused or none of its instructions is lost" {
  endings: List<Str> = ["\n", "\r\n", "\r", "\r\r\n", "\n\r"]
  var source = ""
  for line in ["fn main", "x = 1", "assert x == 2"] {
    source.add(line + each("", " # a comment") + each(endings))
  }

  program = assemble(source, :check) catch _ {
    expect source.replace("\r\n", "\n").has('\r')
    return
  }

  expect program.code == assemble("fn main\nx = 1\nassert x == 2", :check).code
}
