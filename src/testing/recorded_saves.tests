// Save files that earlier versions wrote. Players have files like these, so never record them
// again.
import codec

fn from_hex(text: Str) -> List<u8> { codec.from_hex(text) else panic("that isn't hex") }

// Seed 0 in the first edition, before any cast.
pub const unplayed_file = from_hex("83fc013407e9ece06000b4bb8b66")

// Seed 1 in the first edition, after a catch in the Pool.
pub const cleared_file = from_hex(
  "83fc013407e9ece065c16bfa81fecb447a617073c16bfa81fecb44616d7073c16bfa81fecb4467616c61"
    + "c16bfa81fecb4462656c6cc16bfa81fecb4467656c7301843102ee"
)

// The same hunt, given up in the Reeds.
pub const lost_file = from_hex(
  "83fc013407e9ece067c16bfa81fecb447a617073c16bfa81fecb44616d7073c16bfa81fecb4467616c61"
    + "c16bfa81fecb4462656c6cc16bfa81fecb4467656c73c03ce2c0e6ec01f68f9915"
)

// The same hunt, after three casts in the Reeds.
pub const first_edition_file = from_hex(
  "83fc013407e9ece069c16bfa81fecb447a617073c16bfa81fecb44616d7073c16bfa81fecb44"
    + "67616c61c16bfa81fecb4462656c6cc16bfa81fecb4467656c73c03ce2c16bfa81fecb446669"
    + "7368c16bfa81fecb4470696b65c16bfa81fecb44626f6c64012babce53"
)

// The seed `from_maps` in the second edition, after casting WIKI, VAPE and ZINE in the Reeds.
pub const second_edition_file = from_hex(
  "84fc0119053407e9ece0c0257f69c16bfa81fecb447a617073c16bfa81fecb44616d7073c1"
    + "6bfa81fecb4467616c61c16bfa81fecb4462656c6cc16bfa81fecb4467656c73c03ce2c16bfa"
    + "81fecb4477696b69c16bfa81fecb4476617065c16bfa81fecb447a696e651a8b7b047e7ebc29"
)
