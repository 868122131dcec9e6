// What the program remembers between refreshes, and how the artist's changes are recorded there.
import json { Json }
import ./decisions
import ./exports { Stamps, Survey }
import ./grouping { Families }
import ./layout { Spot }
import ./moves { Ledger }
import ./pictures { Id }
import ./tidy { Contents, Tidy }

pub data State {
  families: Families = Families(),
  stamps: Stamps = Stamps(),
  ledger: Ledger = Ledger {},
  spoiled: Stamps = Stamps(),
}

pub State is Json { is_saved = true }

pub data DamagedState { cause: Text }

pub fn load(folder: Tidy) -> State? {
  contents = try folder.read_state()
  var state = json.decode_saved<State>(contents) catch e { fail DamagedState { cause: "{e}" } }
  if not state.families.is_consistent() {
    fail DamagedState { cause: "it names a picture that it has no record of" }
  }

  if not layout.has_sound_names(state.families.catalog) {
    fail DamagedState { cause: "it has a name that no link can have" }
  }

  state.families.note_video_names()
  state
}

pub fn start_afresh(folder: Tidy, on_lost_records: fn()) -> State {
  if folder.is_new() {
    // The records come before any copy, or a first run that's killed would seem to have lost them.
    folder.save_state(json.encode(State {}))
  } else {
    on_lost_records()
    folder.check_pins_readable()
  }

  State {}
}

// Returns true until a refresh has recorded something. That's so for records that were missing, and
// for the empty ones that a first run saves before it begins.
pub fn State.is_blank(self) -> Bool { self == (State {}) }

// A file is read again if someone has removed the copy that its links lead to.
pub fn State.mark_for_reading(edit self, removed: Set<Id>) {
  for path, picture in @families.catalog.files {
    if removed.has(picture) and edit @stamps.get(path) is some(stamp) {
      stamp.must_read_again = true
    }
  }
}

pub fn State.follow_moves(edit self, found: Contents, copied: Set<Id>) {
  // A video whose folder the artist hasn't changed keeps its pin, or its lack of one.
  claim every video: Text {
    if @ledger.is_untouched(found.links, video) {
      @families.catalog.pins.get(video) == (old @families.catalog.pins).get(video)
    }
  }

  // It keeps its pictures too, apart from one whose link was moved from another's revisions/.
  claim every id, revision in old @families.catalog.revisions {
    if @ledger.is_untouched(found.links, revision.place.video) and not any spot: Spot {
      spot.role == :revision and @ledger.has_left(found.links, spot, id)
    } {
      @families.catalog.revisions.get(id)?.place == revision.place
    }
  }

  // A link that's moved into pinned/ gives its video a pin. A move over CURRENT can only win in a
  // new folder, where that link may have come along with a rename.
  claim every path, picture in found.links {
    if Spot.of(path) is some(spot)
        and spot.role == :pin
        and @ledger.placed.get(path) != picture
        and @ledger.planned.get(path) != picture
        and copied.has(picture)
        and (old @families.catalog.revisions).has(picture) {
      @families.catalog.pins.get(spot.video) is some(pinned)
        and ((layout.is_current(found.links, spot.video, pinned)
            and not layout.has_video(@ledger.placed, spot.video))
          or any other, shown in found.links {
            shown == pinned and decisions.is_pin_link(other, spot.video)
          })
    }
  }

  // No link that the program placed or planned makes a pin. It takes a new link in pinned/, or a
  // new current link whose picture has gone from an alternative's or a revision's place.
  claim every video, picture in @families.catalog.pins {
    (old @families.catalog.pins).get(video) == picture or any to: Spot {
      to.video == video
        and @ledger.has_arrived(found.links, to, picture)
        and (to.role == :pin
          or (to.role == :current and any from: Spot {
            from.role is :alternative | :revision and @ledger.has_left(found.links, from, picture)
          }))
    }
  }

  // Emptying a video's pinned/ releases the pin that was linked there, unless that picture has just
  // been moved over a CURRENT that didn't show it.
  claim every path, picture in @ledger.placed {
    if Spot.of(path) is some(spot)
        and spot.role == :pin
        and found.folders.has(spot.video)
        and not found.others.has(path)
        and (layout.is_current(@ledger.placed, spot.video, picture)
          or not layout.is_current(found.links, spot.video, picture))
        and (every other, _ in found.links { not decisions.is_pin_link(other, spot.video) }) {
      @families.catalog.pins.get(spot.video) != picture
    }
  }

  // A link that was put aside and brought back may lead nowhere by now.
  moved = @ledger.moves(found.links, found.dangling).filter(move => {
    copied.has(move.picture) and @families.catalog.revisions.has(move.picture)
  })

  prove every move in moved { @ledger.has_arrived(found.links, move.to, move.picture) }
  prove every path, picture in found.links {
    if Spot.of(path) is some(spot)
        and @ledger.placed.get(path) != picture
        and @ledger.planned.get(path) != picture
        and copied.has(picture)
        and @families.catalog.revisions.has(picture) {
      any move in moved { move.to == spot }
    }
  }

  prove every move in moved {
    if move.from is some(from) {
      @ledger.has_left(found.links, from, move.picture)
        and not @ledger.is_untouched(found.links, from.video)
    }
  }

  prove every move in moved {
    if move.is_chosen and layout.has_video(@ledger.placed, move.to.video) {
      not layout.is_current(@ledger.placed, move.to.video, move.picture)
    }
  }

  prove every path, _ in @ledger.placed {
    if Spot.of(path) is some(spot) { layout.has_video(@ledger.placed, spot.video) }
  }

  decisions.regroup(edit @families, moved)
  decisions.update_pins(edit @families.catalog, moved, @ledger.placed, found)
}

pub fn State.apply(edit self, survey: Survey, now: Moment) {
  proved require exports.is_oldest_first(survey.found)

  @families.follow_exports(survey, now)
  @stamps = survey.stamps
}
