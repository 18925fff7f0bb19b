// A numbered drawing and its parts list. They're one value, so they can't get out of step.
import json { Json }
import server/store
import ./design { Assembly, Design, max_parts, max_shapes, Part, Sheet }
import ./geometry { Outline, Point }
import ./layout { Anchors, Callout, Callouts, Clash }
import ./names { Code, Name }
import ./numbers { max_number, Number, Register }

// Each callout has a copy of its own.
pub type MoreCallouts = List<Callout> where it.size < max_shapes

// A part's Callouts are stored as the two fields `callout` and `more_callouts`, since the first is
// all that older rows have. `Item.new` and `Item.callouts` convert, so that other modules see one
// shape.
pub data Item {
  number: Number,
  part: Part,
  quantity: Int,
  callout: Callout,
  more_callouts: MoreCallouts = [],
}
  where callout.anchors.all(anchor => part.shapes.any(shape => shape.anchor == anchor)),
    more_callouts.all(further => {
      further.anchors.all(anchor => part.shapes.any(shape => shape.anchor == anchor))
    }),
    // Something is left for the main bubble to show.
    more_callouts.is_empty()
      or more_callouts.sum(further => part.copies_at(further.anchors)) < quantity

fn Item.new(number: Number, part: Part, quantity: Int, callouts: Callouts) -> Item {
  Item { number, part, quantity, callout: callouts.main, more_callouts: callouts.more }
}

pub fn Item.callouts(self) -> Callouts { Callouts { main: @callout, more: @more_callouts } }

pub type Items = List<Item> where it.size <= max_parts

// `items` are in the order that the designer gave their parts.
pub type Drawing {
  pub readonly sheet: Sheet,
  pub readonly assembly: Assembly,
  pub readonly items: Items,
}
  // Every listed part has a callout, and nothing else does.
  claim every line in @assembly {
    any item in @items { item.part.code == line.part }
  }
  claim every item in @items {
    any line in @assembly { line.part == item.part.code }
  }

  // No part has two numbers, and no number has two parts.
  claim every i in 0..@items.size {
    every j in 0..i {
      @items[j].part.code != @items[i].part.code and @items[j].number != @items[i].number
    }
  }

  claim every item in @items {
    item.quantity
      == @assembly.filter(line => line.part == item.part.code).sum(line => line.quantity)
  }

pub Drawing is store.Row, Equal

// Each item is the design's own part, with its name, revision and shapes, and has its callouts.
pub spec fn Drawing.shows(self, design: Design, callouts: [Callouts]) -> Bool {
  @sheet == design.sheet
    and @assembly == design.assembly
    and @items.size == design.parts.size == callouts.size
    and every i, item in @items {
      item.part == design.parts[i]
        and item.callout == callouts[i].main
        and item.more_callouts == callouts[i].more
    }
}

// `callouts` has those of each of the design's parts. Parts that are new are added to `register`.
pub fn Drawing.new(design: Design, callouts: [Callouts], edit register: Register) -> Drawing {
  proved require design.is_consistent()
  require callouts.size == design.parts.size
  claim register.extends(old register)
  claim if succeeds { result.is_numbered_by(register) }
  claim if succeeds { result.shows(design, callouts) }

  // It's only refused for want of numbers.
  claim if (old register).parts.size + design.parts.size <= max_number { succeeds }

  var items = List<Item>()
  for index, part in design.parts {
    // The numbers differ because the codes do, and one register gives them all.
    invariant items.size == index and every i, item in items {
      item.part == design.parts[i] and register.gives(item.number, item.part.code)
    }

    number = register.number_for(part.code)
    items.push(Item(number, part, design.total_quantity(part.code), callouts[index]))
  }

  Drawing { sheet: design.sheet, assembly: design.assembly, items }
}

pub fn Drawing.is_numbered_by(self, register: Register) -> Bool {
  @items.all(item => register.gives(item.number, item.part.code))
}

pub fn Drawing.item(self, number: Number) -> Item? {
  claim if result is some(found) {
    found.number == number and @items.has(found)
  } else {
    every item in @items { item.number != number }
  }

  @items.first_where(item => item.number == number)
}

pub fn Drawing.design(self) -> Design {
  claim result.is_consistent()
  claim result.sheet == @sheet and result.assembly == @assembly
  claim result.parts.size == @items.size
    and every i, item in @items { result.parts[i] == item.part }

  Design { sheet: @sheet, parts: @items.map(item => item.part), assembly: @assembly }
}

pub fn Drawing.callouts(self) -> List<Callout> {
  // A release's claim looks for clashes among these, so none may be left out.
  claim result == @items.flat_map(item => [item.callout] + item.more_callouts)

  @items.flat_map(item => item.callouts().all())
}

// The number in each bubble, in the order of `callouts`.
pub fn Drawing.bubble_numbers(self) -> List<Number> {
  @items.flat_map(item => List.filled(1 + item.more_callouts.size, item.number))
}

pub spec fn Drawing.has_one_pointer_per_copy(self) -> Bool {
  every item in @items {
    every shape in item.part.shapes {
      item.callout.anchors.count(end => end == shape.anchor)
          + item.more_callouts.sum(further => further.anchors.count(end => end == shape.anchor))
        == 1
    }
  }
}

// A drawing that was saved before parts had further bubbles may not.
pub fn Drawing.points_at_every_copy(self) -> Bool {
  claim result == @has_one_pointer_per_copy()

  @items.all(item => item.part.shapes.all(shape => item.pointers_to(shape.anchor) == 1))
}

fn Item.pointers_to(self, anchor: Point) -> Int {
  @callout.pointers_to(anchor) + @more_callouts.sum(further => further.pointers_to(anchor))
}

pub fn Drawing.callouts_by_part(self) -> Map<Text, Callouts> {
  Map.of(@items, item => (item.part.code, item.callouts()))
}

// Each part's callouts in the design's order, if they'll do for it as they are. They will if it has
// the same shapes on the same sheet, and every copy has its pointer.
pub fn Drawing.callouts_for(self, design: Design) -> List<Callouts>? {
  claim if result is some(callouts) { callouts.size == design.parts.size }
  claim every shown: List<Callouts> {
    if @shows(design, shown) and @has_one_pointer_per_copy() { result == shown }
  }

  if @sheet != design.sheet or @items.size != design.parts.size { return none }
  var callouts = List<Callouts>()
  for part in design.parts {
    item = try @items.first_where(item => item.part.code == part.code)
    if item.part.shapes != part.shapes { return none }
    callouts.push(item.callouts())
  }

  if @points_at_every_copy() { callouts } else { none }
}

pub fn Drawing.outlines(self) -> Set<Outline> {
  Set.of(@items.flat_map(item => item.part.shapes.map(shape => shape.outline)))
}

pub fn Drawing.clashes(self) -> List<Clash> { layout.clashes(@callouts()) }

// A part as it's ordered.
pub data Listing { number: Number, code: Code, name: Name, revision: Code?, quantity: Int }
pub Listing is Json

pub spec fn Listing.describes(self, item: Item) -> Bool {
  @number == item.number
    and @code == item.part.code
    and @name == item.part.name
    and @revision == item.part.revision
    and @quantity == item.quantity
}

pub fn Item.listing(self) -> Listing {
  claim result.describes(self)

  Listing {
    number: @number,
    code: @part.code,
    name: @part.name,
    revision: @part.revision,
    quantity: @quantity,
  }
}

// A callout as it's sent and printed, with the quantity that its bubble shows.
pub data CalloutView { bubble: Point, anchors: Anchors, is_pinned: Bool, quantity: Int }

spec fn CalloutView.describes(self, callout: Callout) -> Bool {
  @bubble == callout.bubble and @anchors == callout.anchors and @is_pinned == callout.is_pinned
}

fn view_of(callout: Callout, quantity: Int) -> CalloutView {
  Callout { bubble, anchors, is_pinned } = callout
  CalloutView { bubble, anchors, is_pinned, quantity }
}

// A row of the parts list, as it's sent and printed.
pub data Row {
  number: Number,
  code: Code,
  name: Name,
  revision: Code?,
  quantity: Int,
  callout: CalloutView,
  more_callouts: List<CalloutView>,
}

pub Row is Json

// The main one comes first.
pub fn Row.callouts(self) -> List<CalloutView> { [@callout] + @more_callouts }

pub spec fn Row.describes(self, item: Item) -> Bool {
  @number == item.number
    and @code == item.part.code
    and @name == item.part.name
    and @revision == item.part.revision
    and @quantity == item.quantity
    and @callout.describes(item.callout)
    and @more_callouts.size == item.more_callouts.size
    and every i, further in @more_callouts {
      further.describes(item.more_callouts[i])
        and further.quantity == item.part.shapes.count(shape => further.anchors.has(shape.anchor))
    }
}

pub fn Drawing.parts_list(self) -> List<Row> {
  claim result.size == @items.size
  claim every i in 1..result.size { result[i - 1].number < result[i].number }
  claim every line in @assembly {
    any row in result { row.code == line.part }
  }

  claim every row in result {
    row.quantity == @assembly.filter(line => line.part == row.code).sum(line => line.quantity)
  }

  // Someone who orders by the bubbles gets just what the reel needs, and none tells them to skip
  // it.
  claim every row in result {
    row.callout.quantity + row.more_callouts.sum(further => further.quantity) == row.quantity
  }

  claim every row in result {
    row.callout.quantity >= 1 and every further in row.more_callouts { further.quantity >= 1 }
  }

  claim every row in result {
    any item in @items { row.describes(item) }
  }

  @items.map(item => item.row()).sorted_by(row => row.number)
}

// The main bubble shows whatever the others don't, so it includes the copies that aren't drawn.
pub fn Item.row(self) -> Row {
  claim result.describes(self)
  claim result.callout.quantity + result.more_callouts.sum(further => further.quantity) == @quantity
  claim if @quantity >= 1 { result.callout.quantity >= 1 }
  claim every further in result.more_callouts { further.quantity >= 1 }

  more_callouts = @more_callouts.map(further => view_of(further, @part.copies_at(further.anchors)))
  Row {
    number: @number,
    code: @part.code,
    name: @part.name,
    revision: @part.revision,
    quantity: @quantity,
    callout: view_of(@callout, @quantity - more_callouts.sum(further => further.quantity)),
    more_callouts,
  }
}
