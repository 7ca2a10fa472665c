// The color and the tool that are in hand.
import icons { Icon }
import ../errands
import ../rules/color { Color, for_style, from_css, to_css }
import ../rules/scribble { Tool }
import ../studio

data Swatch { key name: Text, color: Color }

const swatches: List<Swatch> = [
  Swatch { name: "Tomato", color: 0xe5484d },
  Swatch { name: "Peach", color: 0xff8a5c },
  Swatch { name: "Sunshine", color: 0xffd23f },
  Swatch { name: "Lime", color: 0xb4dd6b },
  Swatch { name: "Leaf", color: 0x3f9e5a },
  Swatch { name: "Lagoon", color: 0x3cc4c0 },
  Swatch { name: "Sky", color: 0x9bd8f2 },
  Swatch { name: "Cobalt", color: 0x4a7fe0 },
  Swatch { name: "Midnight", color: 0x454a8c },
  Swatch { name: "Lilac", color: 0xb08be8 },
  Swatch { name: "Bubblegum", color: 0xff9ec4 },
  Swatch { name: "Cream", color: 0xfff1d6 },
  Swatch { name: "Biscuit", color: 0xe8a95b },
  Swatch { name: "Bark", color: 0x9a6238 },
  Swatch { name: "Cocoa", color: 0x5a3a35 },
  Swatch { name: "Pebble", color: 0xa9b0bc },
  Swatch { name: "White", color: 0xffffff },
]

const most_mixed = 9

pub var in_hand: Color = 0xe8a95b

// A stroke either lets a dog loose, or is a fence.
pub type Implement = dog(Tool) | fence

pub var tool = Implement.dog(:fill)

// The color that a scribble is drawn in.
pub live scribble_color: Color = if @tool == :dog(:wipe) { 0xffffff } else { @in_hand }

// The picture's latest colors that aren't in the box, which would be hard to mix again.
live mixed = {
  var found = List<Color>()
  for _, dab in reverse studio.coloring.dabs {
    is_known = found.has(dab.color) or swatches.any(swatch => swatch.color == dab.color)
    if not is_known and found.size < most_mixed { found.push(dab.color) }
  }

  found
}

pub fn pick_tool(picked: Implement) { @tool = picked }

// Someone who picks a color means to use it, so they're done with wiping or fencing.
fn pick_color(color: Color) {
  @in_hand = color
  if @tool is :dog(:wipe) | :fence { @tool = :dog(:fill) }
}

table advice(about: Implement) -> Str {
  :dog(:fill)  => "Scribble in a room, and the dog colors all of it."
  :dog(:share) => "Scribble in a colored room, and the two colors race for it."
  :dog(:wipe)  => "Scribble in a room, and the dog licks it clean."
  :fence       => "Drag across a gap to put up a fence. Tap one to take it down."
}

pub view Tools() {
  <section>
    <div class="segmented tools" role="group" aria-label="Tool">
      <button aria-pressed={@tool == :dog(:fill)} on.click={@tool = :dog(:fill)}>
        <Icon name={icons.paw_print}/>"Fill"
      </button>
      <button aria-pressed={@tool == :dog(:share)} on.click={@tool = :dog(:share)}>
        <Icon name={icons.blend}/>"Share"
      </button>
      <button aria-pressed={@tool == :dog(:wipe)} on.click={@tool = :dog(:wipe)}>
        <Icon name={icons.eraser}/>"Wipe"
      </button>
      <button aria-pressed={@tool == :fence} on.click={@tool = :fence}>
        <Icon name={icons.fence}/>"Fence"
      </button>
    </div>
    <p class="advice">{advice(@tool)}</p>
    if @tool == :fence or not studio.coloring.fences.is_empty() {
      <button
        class="small"
        disabled={studio.coloring.fences.is_empty()}
        on.click={errands.run(:take_all_down)}
      >
        "Take down all the fences"
      </button>
    }
  </section>
}

pub view Palette() {
  live name = swatches.first_where(swatch => swatch.color == @in_hand)?.name

  <section>
    <h2>"Color " <small id="color-name">{@name else to_css(@in_hand)}</small></h2>
    <div class="swatches">
      for swatch in swatches { <SwatchButton label={swatch.name} color={swatch.color}/> }
      <input
        type="color"
        class="swatch"
        class.chosen={@name is none}
        aria-label="Any color"
        value={to_css(@in_hand)}
        on.input={pick_color(from_css(value) else return)}
      />
    </div>
    if not @mixed.is_empty() {
      <div class="swatches mixed" role="group" aria-label="Other colors in this picture">
        for color in @mixed { <SwatchButton label={to_css(color)} color={color}/> }
      </div>
    }
  </section>
}

view SwatchButton(label: Str, color: Color) {
  <button
    class="plain swatch"
    aria-label={label}
    aria-pressed={color == @in_hand}
    style.background-color="{for_style(color)}"
    on.click={pick_color(color)}
  ></button>
}
