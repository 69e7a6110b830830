// How this puppeteer likes the panel set, which is kept from one night to the next.
import json { Json }
import storage

// These are percentages. The lowest still leaves the dimmer bright enough to find again.
pub const dimmest = 30
pub const brightest = 100

pub type Brightness = Int where dimmest <= it <= brightest

data Preferences { brightness: Brightness = brightest, is_from_behind: Bool = false }
Preferences is Json

live saved = storage.slot("preferences", Preferences {})

pub live brightness = @saved.value.brightness
pub live is_from_behind = @saved.value.is_from_behind

// What a drawing's x is multiplied by. From the front, his left is on the right of the screen.
pub live mirror = if @is_from_behind { -1 } else { 1 }

pub fn set_brightness(chosen: Brightness) { save(it => it.brightness = chosen) }

pub fn turn_round() { save(it => it.is_from_behind = not it.is_from_behind) }

// A claim in app.stet makes this the switches' only way to storage, to keep them off the answers.
fn save(make_change: pure fn(edit Preferences)) { @saved.change(make_change) }
