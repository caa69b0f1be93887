// The names that people write under, such as Gray Heron.

// No alias is used twice. Once every pair of a color and an animal has gone, the next round begins,
// as in Gray Heron 2.
pub data Alias { color: Color, animal: Animal, round: Int = 1 }

pub fn Alias.name(self) -> Text {
  pair = "{@color.label} {@animal.label}"
  if @round == 1 { pair } else { "{pair} {@round}" }
}

expect Alias { color: :gray, animal: :heron }.name() == "Gray Heron"
expect Alias { color: :gray, animal: :heron, round: 2 }.name() == "Gray Heron 2"

pub table Color | label: Str | fill: Literal {
  amber         | "Amber"    | "#e0a020"
  azure         | "Azure"    | "#2f8fe0"
  blue          | "Blue"     | "#3565d0"
  bronze        | "Bronze"   | "#a5723a"
  cherry        | "Cherry"   | "#c92a4b"
  cobalt        | "Cobalt"   | "#2b4fb8"
  copper        | "Copper"   | "#bf6a3a"
  coral         | "Coral"    | "#ef6f5e"
  crimson       | "Crimson"  | "#b3203a"
  emerald       | "Emerald"  | "#14996b"
  ginger        | "Ginger"   | "#d57a2a"
  golden        | "Golden"   | "#d4a514"
  gray          | "Gray"     | "#7c8591"
  green         | "Green"    | "#3f9a48"
  hazel         | "Hazel"    | "#96794a"
  indigo        | "Indigo"   | "#5350c4"
  jade          | "Jade"     | "#2ba585"
  lilac         | "Lilac"    | "#a884d8"
  lime          | "Lime"     | "#7fb52c"
  maroon        | "Maroon"   | "#8f3045"
  mint          | "Mint"     | "#4dbf9c"
  navy          | "Navy"     | "#38518c"
  olive         | "Olive"    | "#7f8a32"
  orange        | "Orange"   | "#ee7b1c"
  peach         | "Peach"    | "#ee9868"
  pink          | "Pink"     | "#e86fa8"
  plum          | "Plum"     | "#8c4190"
  rose          | "Rose"     | "#d8567a"
  scarlet       | "Scarlet"  | "#e0362c"
  silver        | "Silver"   | "#9aa5b4"
  teal          | "Teal"     | "#148f96"
  violet        | "Violet"   | "#8250dc"
}

// What sets an animal's mask apart when it's drawn.
pub type Feature = beak | pointed_ears | round_ears | long_ears | horns | fins | feelers

pub table Animal | label: Str | feature: Feature {
  crane          | "Crane"    | :beak
  finch          | "Finch"    | :beak
  heron          | "Heron"    | :beak
  ibis           | "Ibis"     | :beak
  kestrel        | "Kestrel"  | :beak
  lark           | "Lark"     | :beak
  magpie         | "Magpie"   | :beak
  owl            | "Owl"      | :beak
  plover         | "Plover"   | :beak
  puffin         | "Puffin"   | :beak
  raven          | "Raven"    | :beak
  robin          | "Robin"    | :beak
  stork          | "Stork"    | :beak
  swift          | "Swift"    | :beak
  toucan         | "Toucan"   | :beak
  wren           | "Wren"     | :beak
  bobcat         | "Bobcat"   | :pointed_ears
  cougar         | "Cougar"   | :pointed_ears
  coyote         | "Coyote"   | :pointed_ears
  dingo          | "Dingo"    | :pointed_ears
  fox            | "Fox"      | :pointed_ears
  jackal         | "Jackal"   | :pointed_ears
  lynx           | "Lynx"     | :pointed_ears
  ocelot         | "Ocelot"   | :pointed_ears
  serval         | "Serval"   | :pointed_ears
  wolf           | "Wolf"     | :pointed_ears
  badger         | "Badger"   | :round_ears
  bear           | "Bear"     | :round_ears
  beaver         | "Beaver"   | :round_ears
  koala          | "Koala"    | :round_ears
  lemur          | "Lemur"    | :round_ears
  marmot         | "Marmot"   | :round_ears
  marten         | "Marten"   | :round_ears
  mouse          | "Mouse"    | :round_ears
  otter          | "Otter"    | :round_ears
  panda          | "Panda"    | :round_ears
  stoat          | "Stoat"    | :round_ears
  wombat         | "Wombat"   | :round_ears
  alpaca         | "Alpaca"   | :long_ears
  hare           | "Hare"     | :long_ears
  jerboa         | "Jerboa"   | :long_ears
  llama          | "Llama"    | :long_ears
  rabbit         | "Rabbit"   | :long_ears
  wallaby        | "Wallaby"  | :long_ears
  bison          | "Bison"    | :horns
  elk            | "Elk"      | :horns
  gazelle        | "Gazelle"  | :horns
  ibex           | "Ibex"     | :horns
  impala         | "Impala"   | :horns
  moose          | "Moose"    | :horns
  oryx           | "Oryx"     | :horns
  yak            | "Yak"      | :horns
  manta          | "Manta"    | :fins
  marlin         | "Marlin"   | :fins
  perch          | "Perch"    | :fins
  pike           | "Pike"     | :fins
  salmon         | "Salmon"   | :fins
  trout          | "Trout"    | :fins
  beetle         | "Beetle"   | :feelers
  cicada         | "Cicada"   | :feelers
  cricket        | "Cricket"  | :feelers
  firefly        | "Firefly"  | :feelers
  mantis         | "Mantis"   | :feelers
  moth           | "Moth"     | :feelers
}
