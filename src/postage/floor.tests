// Carries out instructions as staff would.
import ./instructions { Instruction }
import ./mailing { Letter, Tray }
import ./tariff { Weight }

// The trays on the mail room's floor. A step that can't be carried out fails the test.
pub data Floor { trays: Map<Text, Tray>, page_weight: Weight }

pub fn Floor.new(trays: [Tray], page_weight: Weight) -> Floor {
  Floor { trays: Map.of(trays, tray => (Text(tray.id), tray)), page_weight }
}

pub fn Floor.holds(self, trays: [Tray]) -> Bool { in_order(@trays.values()) == in_order(trays) }

fn Floor.letter(self, tray_id: Str, id: Str) -> edit Letter {
  @trays[tray_id].letters.first_where(letter => letter.id == id) else panic("it isn't there")
}

fn Floor.take_out(edit self, tray_id: Str, id: Str) -> Letter {
  edit letters = @trays[tray_id].letters
  letters.remove(letters.find_where(letter => letter.id == id) else panic("it isn't there"))
}

pub fn Floor.follow(edit self, step: Instruction) {
  match step {
    :withdraw(from, id) => _ = @take_out(from, id)
    :readdress(from, id, code) => @letter(from, id).postal_code = code
    :add_pages(from, id, pages) => {
      added = @page_weight * pages
      @letter(from, id).weight += added
    }
    :start_tray(id, area) => {
      expect not @trays.has(id)
      @trays[id] = Tray { id, area, letters: [] }
    }
    :move(from, to, ids) => for id in ids {
      letter = @take_out(from, id)
      @trays[to].letters.push(letter)
    }
    :move_rest(from, to, count) => {
      rest = replace(edit @trays[from].letters, [])
      expect rest.size == count
      @trays[to].letters.append(rest)
    }
    :relabel(id, old_area, new_area) => {
      expect @trays[id].area == old_area
      @trays[id].area = new_area
    }
    :retire(id) => {
      expect @trays[id].letters.is_empty()
      _ = @trays.swap_remove(id)
    }
  }
}

fn in_order(trays: [Tray]) -> List<Tray> {
  trays
    .sorted_by(listed => listed.id[..])
    .map(listed => Tray { ..listed, letters: listed.letters.sorted_by(letter => letter.id[..]) })
}
