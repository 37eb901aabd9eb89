// A slow model of what each captain has earned, to check the screen against.
import ../app { App, outlook_of }
import ../mail { Captain }

// Returns what a captain has earned as a writer and as a carrier, going by the logbook's pickups.
// Every one of those has been delivered by the end.
pub fn purse(app: App, captain: Captain) -> (Int, Int) {
  var wrote = 0, carried = 0
  for entry in app.log {
    :move(:pick_up(id)) = entry.deed else continue
    letter = app.seen().letter(id) else panic("a letter that's picked up is face up")
    if letter.writer == captain { wrote += letter.kind.postage }
    if entry.captain == captain { carried += letter.kind.postage }
  }

  (wrote, carried)
}

// Returns what a captain's wagers have won, going by the rivals' real routes.
pub fn net(app: App, captain: Captain) -> Int {
  outlook_of(app, captain).wagers.filter(made => made.maker == captain).sum(made => {
    if made.port == outlook_of(app, made.rival).route.port(3) { 13 - made.week } else { -2 }
  })
}
