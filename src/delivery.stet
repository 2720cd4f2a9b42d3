// Counts blocks, for a course and for the truck.
import ./house { half_length }
import ./layout { Block, Layout }

// Some blocks always break on the way, or as they're cut.
pub const spare_percent = 5

// The pieces to lay. Each cut piece uses up one block, of the smallest size that's long enough.
pub data Tally {
  wholes: Size = 0,
  halves: Size = 0,
  cut_from_wholes: Size = 0,
  cut_from_halves: Size = 0,
}

pub fn Tally.of(blocks: [Block]) -> Tally {
  claim result.wholes == blocks.count(block => block.length() == 40)
  claim result.halves == blocks.count(block => block.length() == 20)
  claim result.wholes + result.cut_from_wholes == blocks.count(block => block.length() > 20)
  claim result.wholes + result.cut_from_wholes + result.halves + result.cut_from_halves
    == blocks.size

  var tally = Tally {}
  for block in blocks {
    match block.kind() {
      :whole => tally.wholes += 1
      :half => tally.halves += 1
      :cut if block.length() > half_length => tally.cut_from_wholes += 1
      :cut => tally.cut_from_halves += 1
    }
  }

  tally
}

pub fn Tally.of_house(layout: Layout) -> Tally {
  claim result.wholes == layout.courses.sum(blocks => blocks.count(block => block.length() == 40))
  claim result.halves == layout.courses.sum(blocks => blocks.count(block => block.length() == 20))
  claim result.wholes + result.cut_from_wholes + result.halves + result.cut_from_halves
    == layout.courses.sum(blocks => blocks.size)
  claim result.wholes + result.cut_from_wholes
    == layout.courses.sum(blocks => blocks.count(block => block.length() > 20))

  var total = Tally {}
  for blocks in layout.courses {
    tally = Tally.of(blocks)
    total.wholes += tally.wholes
    total.halves += tally.halves
    total.cut_from_wholes += tally.cut_from_wholes
    total.cut_from_halves += tally.cut_from_halves
  }

  total
}

pub fn Tally.cuts(self) -> Int { @cut_from_wholes + @cut_from_halves }
pub fn Tally.wholes_used(self) -> Size { @wholes + @cut_from_wholes }
pub fn Tally.halves_used(self) -> Size { @halves + @cut_from_halves }

// How many blocks of one size to order.
pub data Order { used: Size, spare: Size }

fn Order.of(used: Size) -> Order { Order { used, spare: (used * spare_percent).ceil_div(100) } }

pub fn Order.total(self) -> Int { @used + @spare }

pub data Delivery { wholes: Order, halves: Order }

pub fn Delivery.of(layout: Layout) -> Delivery {
  // One block for each piece, no more and no fewer.
  claim result.wholes.used + result.halves.used == layout.courses.sum(blocks => blocks.size)

  // No piece has to come from a block that's shorter than itself.
  claim result.wholes.used
    == layout.courses.sum(blocks => blocks.count(block => block.length() > 20))
  claim every order in [result.wholes, result.halves] {
    order.used * 5 <= order.spare * 100 < order.used * 5 + 100
  }

  // It's the total that the family orders.
  claim every order in [result.wholes, result.halves] {
    order.used * 105 <= order.total() * 100 < order.used * 105 + 100
  }

  tally = Tally.of_house(layout)
  Delivery { wholes: Order.of(tally.wholes_used()), halves: Order.of(tally.halves_used()) }
}

// The numbers that are shown as whole, half and cut leave out no piece, and count none twice.
pub proof fn counts_add_up(blocks: [Block]) {
  spec tally = Tally.of(blocks)
  claim tally.wholes + tally.halves + tally.cuts() == blocks.size
}
