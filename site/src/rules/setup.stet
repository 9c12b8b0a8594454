// A sheet's title, rooms and ratios as the text of a form.
import unicode
import ./mistake { Mistake }
import ./ratios { Age, Band, GroupSize, RatioProblem, Ratios }
import ./rooms { Capacity, Id, Room, RoomName, unused_id }
import ./sheet { Sheet }

pub data RoomDraft { key id: Id, name: Text = "", capacity: Text = "" }
pub data BandDraft { key id: Int, from_age: Text = "", per_adult: Text = "" }

// Ids aren't used twice, or a new room would inherit the people of one that was just removed.
pub data Setup { title: Text, rooms: List<RoomDraft>, bands: List<BandDraft>, used_ids: List<Id> }

pub fn setup_of(sheet: Sheet) -> Setup {
  rooms = sheet.rooms.map(it => RoomDraft { id: it.id, name: it.name, capacity: "{it.capacity}" })
  bands = sheet.ratios.bands.map(band => {
    BandDraft { id: band.from_age, from_age: "{band.from_age}", per_adult: "{band.per_adult}" }
  })

  used_ids = rooms.map(room => room.id) + bands.map(band => band.id)
  Setup { title: sheet.title, rooms, bands, used_ids }
}

fn Setup.new_id(edit self) -> Id {
  id = unused_id(@used_ids)
  @used_ids.push(id)
  id
}

pub fn Setup.add_room(edit self) {
  id = @new_id()
  @rooms.push(RoomDraft { id })
}

pub fn Setup.add_band(edit self) {
  id = @new_id()
  @bands.push(BandDraft { id })
}

fn read_room(draft: RoomDraft) -> Room {
  name = RoomName.of(unicode.trim(draft.name)) else fail Mistake {
    message: "Each room needs a name, other than “break”, with no comma or semicolon.",
  }

  if draft.capacity.trim().to_int() is some(number) and Capacity.of(number) is some(capacity) {
    return Room { id: draft.id, name, capacity }
  }

  fail Mistake { message: "{name} has to hold from 1 to 999 children." }
}

fn read_band(draft: BandDraft) -> Band? {
  from_age = try Age.of(try draft.from_age.trim().to_int())
  Band { from_age, per_adult: try GroupSize.of(try draft.per_adult.trim().to_int()) }
}

table explain(problem: RatioProblem) -> Str {
  :youngest_left_out => "The youngest children need a ratio."
  :ages_out_of_order => "Two ratios start at the same age."
  :older_is_stricter => "The youngest child sets a room's ratio, so an older age's can't be stricter."
}

fn read_ratios(drafts: [BandDraft]) -> Ratios {
  bands = drafts.map(draft => read_band(draft)
    else fail Mistake { message: "Each ratio needs an age up to 21, and from 1 to 999 children." })
  Ratios(bands.sorted_by(band => band.from_age)) catch problem {
    fail Mistake { message: explain(problem) }
  }
}

pub fn apply_setup(edit sheet: Sheet, setup: Setup) {
  claim if fails { identical(sheet, old sheet) }
  claim sheet.children == old sheet.children and sheet.staff == old sheet.staff
  claim sheet.plans == old sheet.plans

  // The ratios and capacities that are used are the director's own.
  claim if succeeds {
    sheet.ratios.bands.size == setup.bands.size and every draft in setup.bands {
      read_band(draft) is some(band) and sheet.ratios.bands.has(band)
    }
  }

  claim if succeeds {
    every i, draft in setup.rooms {
      sheet.rooms.get(i) is some(room)
        and room.id == draft.id
        and draft.capacity.trim().to_int() == room.capacity
    }
  }

  if setup.title.is_blank() { fail Mistake { message: "The sheet needs a title." } }
  ratios = read_ratios(setup.bands)
  rooms = setup.rooms.map(draft => read_room(draft))
  sheet.set_rooms(rooms)
  sheet.ratios = ratios
  sheet.title = unicode.trim(setup.title)
}
