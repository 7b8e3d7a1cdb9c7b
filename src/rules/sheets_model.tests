// Compares the server with a plain model of the sheets, which follows README.md and shares none of
// rack.stet's code or numbers. It leaves out the limits on patches.
import server/scenarios { close, wait }
import /src/brush { Brush, Movement }
import /src/helpers/hand { at }
import /src/helpers/tablets { listing, send }
import /src/main { with_server }
import /src/protocol
import /src/size { BrushSize }

type Tablet = a | b | c
type Word = lotus | peach
type Number = Int where 0 <= it <= 4
type Offset = Int where -12 <= it <= 12

type Action =
  | new(Word)
  | resume(Number, Word)
  | show(Number, from: u8)
  | dip
  | resize(BrushSize)
  | down(Offset)
  | move(Offset, time: u8)
  | lift
  | hang_up

type Actions = List<(Tablet, Action)> where it.size <= 24

data ModelSheet { number: Int, key: Word, holder: Tablet?, brush: Brush, lines: List<Text> = [] }

type Model {
  sheets: List<ModelSheet> = [],  // the longest unused first
  made: Int = 0,
  own_brushes: List<Brush?> = [Brush(), Brush(), Brush()],
}

fn ModelSheet.ending(self) -> Text {
  "sheet {@number} {@lines.size}\n" + protocol.reply([], @brush.ink)
}

fn Model.let_go(edit self, tablet: Tablet) {
  for edit sheet in @sheets {
    if sheet.holder == tablet { sheet.holder = none }
  }
}

fn Model.hold(edit self, tablet: Tablet, take sheet: ModelSheet) -> Text {
  @let_go(tablet)
  @own_brushes[Int(tablet)] = none
  sheet.holder = tablet
  _ = sheet.brush.apply(:lift)
  @sheets.push(sheet)
  sheet.ending()
}

fn Model.start(edit self, tablet: Tablet, key: Word) -> Text {
  if @sheets.size == 32 {
    index = @sheets.find_where(sheet => sheet.holder is none) else return "error no_room\n"
    @sheets.remove(index)
  }

  @made += 1
  @hold(tablet, ModelSheet { number: @made, key, holder: none, brush: Brush() })
}

fn Model.resume(edit self, tablet: Tablet, number: Int, key: Word) -> Text {
  index = @sheets.find_where(sheet => sheet.number == number) else return "error no_sheet\n"
  if @sheets[index].key != key { return "error wrong_key\n" }
  sheet = @sheets.remove(index)
  @hold(tablet, sheet)
}

fn Model.show(self, number: Int, from: Int) -> Text {
  sheet = @sheets.first_where(kept => kept.number == number) else return "error no_sheet\n"
  sheet.lines[min(from, sheet.lines.size)..].join("") + sheet.ending()
}

fn Model.draw(edit self, tablet: Tablet, movement: Movement) -> Text {
  if edit @own_brushes[Int(tablet)] is some(own) {
    patches = own.apply(movement) catch _ { return "error time_went_back\n" }
    return protocol.reply(patches, own.ink)
  }

  index = @sheets.find_where(sheet => sheet.holder == tablet) else return "error sheet_taken\n"
  patches = @sheets[index].brush.apply(movement) catch _ { return "error time_went_back\n" }
  var sheet = @sheets.remove(index)
  reply = protocol.reply(patches, sheet.brush.ink)
  sheet.lines.append(reply.lines()[..patches.size].map(line => "{line}\n"))
  @sheets.push(sheet)
  reply
}

// Takes the action on both the server and the model.
fn Model.compare(edit self, tablet: Tablet, action: Action) {
  (line, expected): (Text, Text) = match action {
    :new(key) => ("new {key.name}", @start(tablet, key))
    :resume(number, key) => ("resume {number} {key.name}", @resume(tablet, number, key))
    :show(number, from) => ("show {number} {from}", @show(number, from))
    :dip => ("dip", @draw(tablet, :dip(1_000_000)))
    :resize(size) => ("brush {size.name}", @draw(tablet, :resize(size)))
    :down(x) => ("down {x} 0 0.5 1", @draw(tablet, :down(at(F64(x), 0.0, 1, 0.5))))
    :move(x, time) => ("move {x} 0 0.5 {time}", @draw(tablet, :move(at(F64(x), 0.0, time, 0.5))))
    :lift => ("lift", @draw(tablet, :lift))
    :hang_up => {
      _ = send(tablet.name, "sheets\n")  // so that there's a connection to close
      close(tablet.name)
      wait(1s)
      @let_go(tablet)
      @own_brushes[Int(tablet)] = Brush()
      return
    }
  }

  numbers = @sheets.map(sheet => sheet.number).sorted()
  expect send(tablet.name, "{line}\nsheets\n") == expected + listing(numbers)
}

test "any tablets' lines get the replies of a plain model" (actions: Actions) with scenarios {
  with_server(() => {
    // Sheets 1 and 2 are in the middle of a stroke, and there's room for just one more.
    var model = Model {}
    for tablet in [Tablet.a, :b] {
      for action in [Action.new(:lotus), :dip, :down(0)] { model.compare(tablet, action) }
    }

    for _ in 3..=31 { model.compare(:c, :new(:lotus)) }
    for (tablet, action) in actions { model.compare(tablet, action) }

    // The order in which the sheets are dropped shows what counted as a use.
    for tablet in Tablet.all { model.compare(tablet, :hang_up) }
    for _ in 0..32 { model.compare(:c, :new(:peach)) }
  })
}
