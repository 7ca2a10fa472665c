// The drawings that there are to choose from.
import ./artwork
import ./gallery/catalog { Sample }
import ./studio

const last_opened = "last-opened"

pub fn reopen() {
  open(Storage.get(:local, last_opened) else Sample.garden.name)
}

pub action open(key: Text) {
  restart if running

  await until not studio.is_loading
  studio.open(artwork.from_sample(Sample.from_name(key) else :garden))
  _ = Storage.set(:local, last_opened, key)
}
