import widgets/dialog
import widgets/shortcuts
import ../commands { commands }

pub view Help(on.close) {
  <dialog.Dialog class="help" aria-label="How it works" on.close={on.close()}>
    <h2>"How it works"</h2>
    <p>
      "A paint bucket leaks through the tiniest break in a line. A dog with a stick doesn't, "
      "because the stick won't fit."
    </p>
    <ol>
      <li>
        <strong>"The roomy parts come first. "</strong>
        "The dog takes your color everywhere that its stick can turn all the way around."
      </li>
      <li>
        <strong>"Shorter sticks do the corners. "</strong>
        "A corner goes to the room that reaches it first, so neighbors meet in the gap between them."
      </li>
      <li>
        <strong>"The color goes on under the lines. "</strong>
        "It's a layer of its own, which you can save without them."
      </li>
    </ol>
    <p>
      "Where a line is missing altogether, draw the border yourself with Fence. "
      "Or use Share, and scribble a color on each side."
    </p>
    <div class="stack wide-only">
      <h3>"Keys"</h3>
      <shortcuts.Sheet commands={commands}/>
      <p class="muted">
        "On the sketch, the arrows move and Enter lets the dog go. "
        "With Fence, Enter starts one and Enter again ends it. Press it twice on a fence to take that down. "
        "Pinch, or hold Ctrl and scroll, to zoom."
      </p>
    </div>
    <footer><button on.click={on.close()}>"Close"</button></footer>
  </dialog.Dialog>
}
