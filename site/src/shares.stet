// How a blend is divided among up to three piles.

pub const max_blended_piles = 3

pub type Share = Int where 0 <= it <= 100

pub type Shares { pub readonly first: Share, pub readonly second: Share, pub readonly third: Share }
  // Shares total exactly one hundred.
  claim @first + @second + @third == 100

// The first pile gets what the other two leave.
pub fn Shares.new(second: Share, third: Share) -> Shares {
  require second + third <= 100

  Shares { first: 100 - second - third, second, third }
}

pub fn Shares.listed(self) -> [Share; 3] { [@first, @second, @third] }

// Whether these shares can be used when there are only `count` piles.
pub fn Shares.suits(self, count: Int) -> Bool {
  1 <= count <= max_blended_piles and (count >= 2 or @second == 0) and (count >= 3 or @third == 0)
}

// The most by which any pile's share differs.
pub fn Shares.distance(self, other: Shares) -> Int {
  max(
    (@first - other.first).abs(),
    max((@second - other.second).abs(), (@third - other.third).abs()),
  )
}

// Gives one pile a new share. The others divide the rest in the proportion that they had.
pub fn Shares.adjusted(self, position: Size, share: Share, count: Int) -> Shares {
  require 2 <= count <= max_blended_piles and position < count
  claim result.suits(count)
  claim result.listed()[position] == share

  rest = 100 - share
  if count == 2 {
    return Shares(if position == 0 { rest } else { share }, 0)
  }

  match position {
    0 => {
      second = part_of(rest, @second, @third)
      Shares(second, rest - second)
    }
    1 => Shares(share, part_of(rest, @third, @first))
    else => Shares(part_of(rest, @second, @first), share)
  }
}

fn part_of(rest: Share, own: Share, other: Share) -> Share {
  both = own + other
  if both == 0 { rest / 2 } else { (rest * own + both / 2) / both }
}

// Every way to divide a blend among `count` piles in whole percentages. For three there are 5,151.
pub fn every_split(count: Int) -> List<Shares> {
  require 1 <= count <= max_blended_piles
  claim every split in result { split.suits(count) }
  claim every split: Shares {
    if split.suits(count) { result.has(split) }
  }

  claim result.all_distinct(split => split)

  var splits = List<Shares>()
  most_third = if count >= 3 { 100 } else { 0 }
  for third in 0..=most_third {
    invariant every split: Shares {
      if split.suits(count) and split.third < third { splits.has(split) }
    }

    most_second = if count >= 2 { 100 - third } else { 0 }
    for second in 0..=most_second {
      invariant every split in splits {
        split.third < third or (split.third == third and split.second < second)
      }

      invariant every split: Shares {
        if split.third == third and split.second < second { splits.has(split) }
      }

      splits.push(Shares(second, third))
    }
  }

  splits
}
