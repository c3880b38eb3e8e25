// The lines of a repair's form: which part each one stands for, and what they ask for together.
import ../club
import ../rules/names { is_same_name }
import ../rules/wishlist { Part, PartId, Pieces, Repair, Wishlist }
import ./part_form { PartFigures }

// A listed part is held by its id, since another tab may rename it, and even give its name to
// another. Its name is only what the field shows.
pub type Choice = listed(id: PartId, name: Text) | unlisted(name: Text)

pub fn Choice.named(name: Text, list: Wishlist) -> Choice {
  if list.part_named(name) is some(id) { :listed(id, name) } else { :unlisted(name) }
}

// Since the choice was made, another tab may have renamed the part, or listed one of that name.
pub fn Choice.up_to_date(self, list: Wishlist) -> Choice {
  match self {
    :listed(id, name) => {
      latest = list.parts.get(id)?.name else name
      :listed(id, if is_same_name(latest, name) { name } else { latest })
    }
    :unlisted(name) => Choice.named(name, list)
  }
}

pub fn Choice.text(self) -> Text {
  match self {
    :listed(_, name) | :unlisted(name) => name
  }
}

fn Choice.is_blank(self) -> Bool { self is :unlisted(name) and name.is_blank() }

fn Choice.is_same_part(self, other: Choice) -> Bool {
  match (self, other) {
    (:listed(id, name), :listed(other_id, other_name)) =>
      id == other_id and is_same_name(name, other_name)
    (:unlisted(name), :unlisted(other_name)) => is_same_name(name, other_name)
    else => false
  }
}

pub data Line {
  // A form counts its lines as it makes them, and never uses a number twice.
  key serial: Int,
  choice: Choice = :unlisted(""),
  pieces: Pieces? = 1,
  // These count only for an unlisted part, but last while a name is typed past a listed one's.
  figures: PartFigures = PartFigures {},
}

pub fn lines_of(repair: Repair, list: Wishlist) -> List<Line> {
  if repair.needs.is_empty() { return [Line { serial: 0 }] }
  var lines = List<Line>()
  for part, pieces in repair.needs {
    lines.push(Line { serial: lines.size, choice: :listed(part, list.parts[part].name), pieces })
  }

  lines
}

// A repair's needs, and those of its parts that have yet to be listed.
pub data Wanted { needs: Map<PartId, Pieces> = Map(), new_parts: Map<PartId, Part> = Map() }

pub type Mistake = no_parts | listed_twice(name: Text) | unfinished(name: Text)

pub fn wanted_by(lines: [Line], list: Wishlist) -> Wanted {
  filled = lines
    .filter(line => not line.choice.is_blank())
    .map(line => Line { ..line, choice: line.choice.up_to_date(list) })
  if filled.is_empty() { fail Mistake.no_parts }

  var wanted = Wanted {}
  for line in filled {
    name = Text(line.choice.text().trim())
    if filled.count(other => other.choice.is_same_part(line.choice)) > 1 {
      fail Mistake.listed_twice(name)
    }

    part = if line.choice is :listed(id, _) { id } else { PartId(club.new_id()) }
    if line.choice is :unlisted(_) {
      wanted.new_parts[part] = line.figures.part_called(name) else fail Mistake.unfinished(name)
    }

    wanted.needs[part] = line.pieces else fail Mistake.unfinished(name)
  }

  wanted
}
