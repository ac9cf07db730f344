// Each bird is ringed as it hatches, with a number that no other bird is ever given.
pub type Ring = Size

const names: List<Text> = [
  "Alder", "Barley", "Birch", "Bracken", "Bramble", "Briar", "Burdock", "Campion", "Clover",
  "Cobnut", "Dock", "Elder", "Fennel", "Fern", "Flax", "Gorse", "Hazel", "Heather", "Holly", "Ivy",
  "Juniper", "Larch", "Mallow", "Millet", "Moss", "Nettle", "Pip", "Poppy", "Reed", "Rowan", "Rush",
  "Rye", "Sedge", "Sloe", "Sorrel", "Tansy", "Teasel", "Thistle", "Vetch", "Willow", "Yarrow",
]

// Names come round again, so it's the ring that tells two birds apart.
pub fn name_of(ring: Ring) -> Text { names[ring % names.size] }
