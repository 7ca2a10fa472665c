// The drawings that there are to choose from: the page's samples, and people's own.
import page
import storage
import widgets/dialog
import widgets/toasts
import ./artwork { Artwork }
import ./errands
import ./gallery/catalog { Sample }
import ./studio

const last_opened = "last-opened"
const folder = "sketches/"

pub data Own { key key: Text, title: Text, file: File }

pub var own = List<Own>()

// Sketches take different times to read, so each request for one is numbered as it's made.
data Request { number: Int, key: Text }

var request_count = 0

// The newest request, leaving out any file that isn't yet known to be a picture.
var wanted = Request { number: 0, key: "" }

fn new_request(key: Str) -> Request {
  @request_count += 1
  Request { number: @request_count, key }
}

live watcher = storage.watch(folder, on.outside_change: list_own())

action list_own() {
  queue if running

  files = await Storage.files(folder) else return
  current = @own.first_where(it => it.key == @wanted.key)
  @own = files.map(((key, file)) => Own { key, title: artwork.title_of(Files.name(file)), file })

  // Whichever tab removed it, any more work on it would be lost.
  if current is some(listed) and not @own.any(it => it.key == listed.key) {
    toasts.show("{listed.title} has been removed.")
    open(Sample.garden.name)
  }
}

pub fn reopen() {
  list_own()
  open(Storage.get(:local, last_opened) else Sample.garden.name)
}

pub action open(key: Text) {
  restart if running

  request = new_request(key)
  @wanted = request
  await until not studio.is_loading
  chosen = await find(key) else artwork.from_sample(:garden)
  await show(chosen, request)
}

fn find(key: Str) -> Artwork? {
  if Sample.from_name(key) is some(sample) { return artwork.from_sample(sample) }
  :found(file) = await Storage.get_file(key) else return none
  await artwork.from_file(key, file)
}

fn show(take chosen: Artwork, request: Request) {
  // Any errands are meant for the drawing that's open now. If there's none, they're waiting for
  // one.
  await until studio.drawing is none or not errands.run.running
  if request != @wanted { return }
  _ = Storage.set(:local, last_opened, chosen.key)
  studio.open(chosen)
}

pub fn add_first(files: [File]) {
  if files.first() is some(file) { add(file) }
}

pub action add(file: File) {
  overlap if running

  // Keys are listed in order, so the time puts the newest last.
  key = "{folder}{Clock.now().ms()}-{page.uuid()}"
  request = new_request(key)
  chosen = await artwork.from_file(key, file) else return toasts.show(
    "{Files.name(file)} couldn't be read as a picture. Try a PNG or a JPEG.",
    kind: :error,
  )

  if request.number > @wanted.number { @wanted = request }
  if await Storage.set_file(key, file) {
    list_own()
  } else {
    toasts.show(
      "This browser couldn't keep the sketch, so save your picture before you leave it.",
      kind: :warning,
    )
  }

  await show(chosen, request)
}

pub action ask_to_remove(unwanted: Own) {
  skip if running

  is_sure = await dialog.confirm(
    "Remove {unwanted.title}?",
    detail: "Its colors will go too.",
    accept: "Remove",
    is_destructive: true,
  )

  if not is_sure { return }
  if not await erase(unwanted.key) {
    return toasts.show("This browser wouldn't remove it.", kind: :error)
  }

  studio.forget(unwanted.key)
  list_own()
}

fn erase(key: Str) -> Bool { await Storage.set_file(key, none) }
