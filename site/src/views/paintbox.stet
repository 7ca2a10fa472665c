// The color that's in hand.
import ../rules/color { Color, for_style, from_css, to_css }

data Swatch { key name: Text, color: Color }

const swatches: List<Swatch> = [
  Swatch { name: "Tomato", color: 0xe5484d },
  Swatch { name: "Peach", color: 0xff8a5c },
  Swatch { name: "Sunshine", color: 0xffd23f },
  Swatch { name: "Lime", color: 0xb4dd6b },
  Swatch { name: "Leaf", color: 0x3f9e5a },
  Swatch { name: "Lagoon", color: 0x3cc4c0 },
  Swatch { name: "Sky", color: 0x9bd8f2 },
  Swatch { name: "Cobalt", color: 0x4a7fe0 },
  Swatch { name: "Midnight", color: 0x454a8c },
  Swatch { name: "Lilac", color: 0xb08be8 },
  Swatch { name: "Bubblegum", color: 0xff9ec4 },
  Swatch { name: "Cream", color: 0xfff1d6 },
  Swatch { name: "Biscuit", color: 0xe8a95b },
  Swatch { name: "Bark", color: 0x9a6238 },
  Swatch { name: "Cocoa", color: 0x5a3a35 },
  Swatch { name: "Pebble", color: 0xa9b0bc },
  Swatch { name: "White", color: 0xffffff },
]

pub var in_hand: Color = 0xe8a95b

pub view Palette() {
  live name = swatches.first_where(swatch => swatch.color == @in_hand)?.name

  <section>
    <h2>"Color " <small id="color-name">{@name else to_css(@in_hand)}</small></h2>
    <div class="swatches">
      for swatch in swatches {
        <button
          class="plain swatch"
          aria-label={swatch.name}
          aria-pressed={swatch.color == @in_hand}
          style.background-color="{for_style(swatch.color)}"
          on.click={@in_hand = swatch.color}
        ></button>
      }
      <input
        type="color"
        class="swatch"
        class.chosen={@name is none}
        aria-label="Any color"
        value={to_css(@in_hand)}
        on.input={@in_hand = from_css(value) else return}
      />
    </div>
  </section>
}
