// Goods are only sold in whole packs.

pub type Amount = Int where 0 <= it <= 1_000_000_000
pub type PackSize = Int where 1 <= it <= 2000, "A pack holds 1 to 2,000 pavers."

pub type Purchase {
  pub readonly needed: Amount,
  pub readonly pack_size: PackSize,
  pub readonly packs: Amount,
}
  // The customer is never short, and is never sold a pack that they could do without.
  claim @packs * @pack_size >= @needed
  claim (@packs - 1) * @pack_size < @needed

pub fn Purchase.new(needed: Amount, pack_size: PackSize) -> Purchase {
  claim result.needed == needed and result.pack_size == pack_size

  Purchase { needed, pack_size, packs: needed.ceil_div(pack_size) }
}

pub fn Purchase.bought(self) -> Int {
  claim result % @pack_size == 0 and @needed <= result < @needed + @pack_size

  @packs * @pack_size
}
