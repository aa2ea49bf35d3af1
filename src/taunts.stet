// What the oracle says. It never says any of this unless its win is certain.
import random
import ./board { Side }

// Said once, at the moment that the person's defeat becomes forced.
pub fn gloat(oracle: Side, edit rng: random.Rng) -> Text {
  lines = if oracle is :fox { fox_gloats } else { geese_gloats }
  "{lines[rng.below(lines.size)]} You cannot escape."
}

// Said with each later move. They come round in order, so that none is soon repeated.
pub fn needle(oracle: Side, turn: Size) -> Text {
  lines = if oracle is :fox { fox_needles } else { geese_needles }
  lines[turn % lines.size]
}

pub table last_word(oracle: Side) -> Str {
  :fox   => "Delicious. I did tell you."
  :geese => "HONK. We did tell you."
}

const fox_gloats: List<Text> = [
  "Ah. I shall need a bigger napkin.",
  "I have looked down every path, and each one ends at my dinner table.",
  "Do you hear that? It's the oven, warming up.",
  "Nine and a half million positions, and you had to waddle into this one.",
]

const geese_gloats: List<Text> = [
  "Honk. That is Goose for checkmate.",
  "Outfoxed, and by poultry. What will they say in the den?",
  "We have taken a gander at every ending, and you won't care for any of them.",
  "Nine and a half million positions, and you had to slink into this one.",
]

const fox_needles: List<Text> = [
  "Take your time. I like my meals well rested.",
  "Sage and onion, I think. Or is orange too obvious?",
  "A brave move. It changes nothing, but it was brave.",
  "I had that one filed under 'also loses'.",
  "Do keep them walking. It tenderizes the legs.",
  "I've already promised the feathers to a pillow maker.",
  "Two bits. That's all it takes to store your fate.",
  "You could resign, but I do so enjoy the appetizers.",
]

const geese_needles: List<Text> = [
  "Run along. No, the other way. No, that's no good either.",
  "We had that one filed under 'also loses'.",
  "Is this the famous cunning? We'd heard so much.",
  "Somebody's goose is cooked, and for once it isn't ours.",
  "Hungry? There's some lovely grass by the pond.",
  "Two bits. That's all it takes to store your fate.",
  "What a fine tail. It will suit our mantelpiece.",
  "We'd fly, but it hardly seems necessary.",
]
