// The desks in a classroom, and which of them are neighbors. Rows are counted from the board, and
// columns from the left of someone who faces it.

pub const max_span = 12

pub type Span = Int where 1 <= it <= max_span
pub type Position = Int where 0 <= it < max_span

pub data Desk { row: Position, column: Position }

// A style adds desks a whole group at a time, and the numbers are the size of that group.
pub table Style | label: Str    | group_columns: Span | group_rows: Span {
  rows          | "Rows"        | 1                   | 1
  pairs         | "Pairs"       | 2                   | 1
  fours         | "Tables of 4" | 2                   | 2
  sixes         | "Tables of 6" | 2                   | 3
}

pub type Wall = front | right | back | left

pub table Door | label: Str                   | wall: Wall {
  left_front   | "Left wall, near the board"  | :left
  left_back    | "Left wall, at the back"     | :left
  right_front  | "Right wall, near the board" | :right
  right_back   | "Right wall, at the back"    | :right
  back_left    | "Back wall, on the left"     | :back
  back_right   | "Back wall, on the right"    | :back
}

pub data Room {
  style: Style,
  columns: Span,
  rows: Span,
  // The columns that have an aisle on their right. Only a room of rows chooses its own.
  aisles: List<Int> = [],
  // Places where a desk has been taken away, as for a pillar. They're kept if the room shrinks.
  gaps: List<Desk> = [],
  door: Door = :right_front,
}

pub fn Room.has_tables(self) -> Bool { @style is :fours | :sixes }

pub fn Room.has(self, desk: Desk) -> Bool {
  desk.row < @rows and desk.column < @columns and not @gaps.has(desk)
}

// Every place where a desk could stand, from the front to the back.
pub fn Room.places(self) -> List<Desk> {
  claim lists_places_before(self, @rows, 0, result)

  var places = List<Desk>()
  for row in 0..@rows {
    for column in 0..@columns {
      invariant lists_places_before(self, row, column, places)

      places.push(Desk { row, column })
    }
  }

  places
}

// The list has each place that comes before this one, once, and no other.
spec fn lists_places_before(room: Room, row: Int, column: Int, places: [Desk]) -> Bool {
  places.all_distinct(desk => desk) and every desk: Desk {
    is_before = desk.row < row or (desk.row == row and desk.column < column)
    places.has(desk) == (is_before and desk.column < room.columns)
  }
}

pub fn Room.desks(self) -> List<Desk> {
  claim every desk in result { @has(desk) }
  claim every desk: Desk { not @has(desk) or result.has(desk) }
  claim result.all_distinct(desk => desk)

  @places().filter(desk => @has(desk))
}

pub fn Room.has_aisle_after(self, column: Int) -> Bool {
  if @style == :rows { @aisles.has(column) } else { column % 2 == 1 }
}

// The two rooms have the same desks in the same places, whatever else they have.
pub spec fn stand_alike(a: Room, b: Room) -> Bool {
  (a.style, a.rows, a.columns) == (b.style, b.rows, b.columns)
    and every desk: Desk { a.has(desk) == b.has(desk) }
    and every column in 0..a.columns - 1 { a.has_aisle_after(column) == b.has_aisle_after(column) }
}

// This room, with its desks standing as they do in `model`. It keeps its own door, and its own
// gaps and aisles wherever the model has none to show.
pub fn Room.arranged_as(self, model: Room) -> Room {
  claim stand_alike(result, model) and result.door == @door
  claim if stand_alike(self, model) { result == self }
  claim every desk: Desk {
    model.spans(desk) or result.gaps.has(desk) == @gaps.has(desk)
  }

  claim every column: Int {
    model.can_open_aisle(column) or result.aisles.has(column) == @aisles.has(column)
  }

  gaps = overlaid(@gaps, model.gaps, desk => model.spans(desk))
  aisles = overlaid(@aisles, model.aisles, column => model.can_open_aisle(column))
  Room { ..model, gaps, aisles, door: @door }
}

fn Room.spans(self, desk: Desk) -> Bool { desk.row < @rows and desk.column < @columns }

fn Room.can_open_aisle(self, column: Int) -> Bool { @style == :rows and 0 <= column < @columns - 1 }

// `top` decides on the items that it covers. The order is kept, so that a list which needs no
// change leaves nothing to undo.
fn overlaid<T: Equal + Copy + Owned>(items: [T], top: [T], covers: fn(T) -> Bool) -> List<T> {
  kept = items.filter(item => not covers(item) or top.has(item))
  kept + top.filter(item => covers(item) and not items.has(item))
}

// Which row of desks or of tables a desk belongs to, counting from 0 at the board.
pub fn Room.tier(self, desk: Desk) -> Int {
  match @style {
    :rows | :pairs => desk.row
    :fours => desk.row / 2
    :sixes => desk.row / 3
  }
}

// At most one row of desks is nearer the board, and that's part of the same row of tables. A row
// that has been taken away doesn't count.
pub fn Room.is_at_front(self, desk: Desk) -> Bool {
  nearer = @desks().filter(other => other.row < desk.row)
  nearer.all(other => @tier(other) == @tier(desk) and other.row == nearer[0].row)
}

// The wall that a pupil faces. At a table, the two sides face each other.
pub fn Room.facing(self, desk: Desk) -> Wall {
  if not @has_tables() { :front } else if desk.column % 2 == 0 { :right } else { :left }
}

// Where a neighbor sits: at a pupil's own left or right elbow, elsewhere at their table, or
// directly in front or behind.
pub type Contact = left_elbow | right_elbow | same_table | in_line

// Where `other` is for the pupil at `desk`, or none if they aren't neighbors.
pub fn Room.contact(self, desk: Desk, other: Desk) -> Contact? {
  if desk == other or not @has(desk) or not @has(other) { return none }
  if @has_tables() { @contact_at_table(desk, other) } else { @contact_in_rows(desk, other) }
}

fn Room.contact_in_rows(self, desk: Desk, other: Desk) -> Contact? {
  match (other.row - desk.row, other.column - desk.column) {
    (0, -1) if not @has_aisle_after(other.column) => :left_elbow
    (0, 1) if not @has_aisle_after(desk.column) => :right_elbow
    (-1, 0) | (1, 0) => :in_line
    else => none
  }
}

fn Room.contact_at_table(self, desk: Desk, other: Desk) -> Contact? {
  if not @share_table(desk, other) { return none }
  if desk.column != other.column or (desk.row - other.row).abs() > 1 { return :same_table }

  // Someone who faces the right wall has the board on their left.
  is_nearer_board = other.row < desk.row
  if is_nearer_board == (@facing(desk) == :right) { :left_elbow } else { :right_elbow }
}

fn Room.share_table(self, desk: Desk, other: Desk) -> Bool {
  if desk.column / 2 != other.column / 2 or @tier(desk) != @tier(other) { return false }
  if (desk.row - other.row).abs() <= 1 { return true }

  // A long table falls into two if both of its middle desks are taken away.
  (row, column) = ((desk.row + other.row) / 2, desk.column / 2 * 2)
  @has(Desk { row, column }) or @has(Desk { row, column: column + 1 })
}

pub fn Room.are_neighbors(self, desk: Desk, other: Desk) -> Bool {
  @contact(desk, other) is not none
}

// Partners work together, so they're the neighbors whose desks are joined.
pub fn Room.are_partners(self, desk: Desk, other: Desk) -> Bool {
  @contact(desk, other) is some(contact) and contact != :in_line
}

// In rows and pairs, such desks aren't neighbors, but they're within arm's reach.
pub fn Room.are_diagonal(self, desk: Desk, other: Desk) -> Bool {
  (desk.row - other.row).abs() == 1
    and (desk.column - other.column).abs() == 1
    and not @has_tables()
    and not @has_aisle_after(min(desk.column, other.column))
}

pub proof fn neighbors_are_mutual(room: Room, a: Desk, b: Desk) {
  claim room.are_neighbors(a, b) == room.are_neighbors(b, a)
  claim room.are_partners(a, b) == room.are_partners(b, a)
  claim (room.contact(a, b) == some(:left_elbow)) == (room.contact(b, a) == some(:right_elbow))
}

pub proof fn aisles_part_neighbors(room: Room, a: Desk, b: Desk, column: Int) {
  claim if a.column <= column < b.column and room.has_aisle_after(column) {
    not room.are_neighbors(a, b)
  }

  claim if room.has_tables() and room.tier(a) != room.tier(b) { not room.are_neighbors(a, b) }
  claim if not room.has(a) { not room.are_neighbors(a, b) }
}

pub proof fn neighbors_in_rows(room: Room, a: Desk, b: Desk) {
  require not room.has_tables() and room.has(a) and room.has(b)
  claim if a.column == b.column and a.row + 1 == b.row { room.are_neighbors(a, b) }
  claim if (a.row - b.row).abs() + (a.column - b.column).abs() != 1 { not room.are_neighbors(a, b) }
}

// Two desks are at one table if they're in the same block of the style's size, and no row of that
// block between them has been taken away.
pub spec fn are_at_one_table(room: Room, a: Desk, b: Desk) -> Bool {
  (width, depth) = (room.style.group_columns, room.style.group_rows)
  a.column / width == b.column / width
    and a.row / depth == b.row / depth
    and every row in min(a.row, b.row) + 1..max(a.row, b.row) {
      any desk: Desk {
        room.has(desk) and desk.row == row and desk.column / width == a.column / width
      }
    }
}

// This covers those across the table, at opposite corners and at its two ends.
pub proof fn neighbors_at_tables(room: Room, a: Desk, b: Desk) {
  require room.style is :fours | :sixes and room.has(a) and room.has(b)
  claim room.are_neighbors(a, b) == (a != b and are_at_one_table(room, a, b))
}

// Whichever desks are taken away, those that are still joined stay one group.
pub proof fn a_table_is_one_group(room: Room, a: Desk, b: Desk, c: Desk) {
  require room.has_tables() and room.are_neighbors(a, b) and room.are_neighbors(b, c)
  claim a == c or room.are_neighbors(a, c)
}

pub proof fn partners_share_a_row_or_a_table(room: Room, a: Desk, b: Desk) {
  claim room.are_partners(a, b)
    == (room.are_neighbors(a, b) and (a.row == b.row or room.style is :fours | :sixes))
}
