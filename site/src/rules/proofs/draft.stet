// Lemmas about how a sheet's answers follow its entries, mostly for a change of unit.
part of draft

proof fn one_more_entry(sheet: Sheet, entries: [Entry], at: Int) {
  require 0 <= at < entries.size
  claim every topic: Topic {
    sheet.answer_after(entries[..at + 1], topic)
      == if sheet.counts(entries[at], topic) {
        sheet.signed(entries[at].answer)
      } else {
        sheet.answer_after(entries[..at], topic)
      }
  }
}

proof fn last_entry_counts(sheet: Sheet, entries: [Entry], position: Int, topic: Topic) {
  require -1 <= position < entries.size
  require position < 0 or sheet.counts(entries[position], topic)
  require every later in position + 1..entries.size { not sheet.counts(entries[later], topic) }
  claim sheet.answer_after(entries, topic)
    == if position < 0 { sheet.first_answer(topic) } else { sheet.signed(entries[position].answer) }

  if position < entries.size - 1 {
    last_entry_counts(sheet, entries[..entries.size - 1], position, topic)
  }
}

proof fn replacing(sheet: Sheet, entries: [Entry], position: Int, entry: Entry, topic: Topic) {
  require 0 <= position < entries.size
  require entry.owner == entries[position].owner
    and entry.answer.topic() == entries[position].answer.topic()

  spec was = sheet.answer_after(entries, topic)
  spec now = sheet.answer_after(entries.with_item_at(position, entry), topic)
  claim now == was
    or (sheet.counts(entry, topic)
      and was == sheet.signed(entries[position].answer)
      and now == sheet.signed(entry.answer))

  spec earlier = entries[..entries.size - 1]
  if position < earlier.size { replacing(sheet, earlier, position, entry, topic) }
}

proof fn putting_first(sheet: Sheet, entries: [Entry], entry: Entry, topic: Topic) {
  spec was = sheet.answer_after(entries, topic)
  spec now = sheet.answer_after([entry] + entries, topic)
  claim now == was
    or (sheet.counts(entry, topic)
      and was == sheet.first_answer(topic)
      and now == sheet.signed(entry.answer))

  if entries.size > 0 {
    putting_first(sheet, entries[..entries.size - 1], entry, topic)
  }
}

proof fn unit_is_picked(draft: Draft, spot: Spot, shown: Figure, unit: Unit, source: Size?) {
  spec sheet = draft.sheet(draft.naming())
  spec entries = draft.entries
  spec last = source else -1

  require draft.answer(draft.naming(), :figure(spot)) == :figure(spot, shown)
  require last < entries.size and (last < 0 or sheet.counts(entries[last], :figure(spot)))
  require every later in last + 1..entries.size { not sheet.counts(entries[later], :figure(spot)) }

  spec answer = Answer.figure(spot, Figure { ..shown, unit })
  spec entry = Entry {
    answer,
    owner: if last < 0 { :only(sheet.original_key) } else { entries[last].owner },
  }

  spec changed = if last < 0 { [entry] + entries } else { entries.with_item_at(last, entry) }
  claim sheet.answer_after(changed, :figure(spot)) == answer
  claim every naming: Naming {
    every topic: Topic {
      (was, now) = (draft.answer(naming, topic), draft.sheet(naming).answer_after(changed, topic))
      now == was or (topic == :figure(spot) and now == in_unit(was, unit))
    }
  }

  last_entry_counts(sheet, entries, last, :figure(spot))
  last_entry_counts(sheet, changed, max(last, 0), :figure(spot))
  prove every naming: Naming {
    every topic: Topic {
      (was, now) = (draft.answer(naming, topic), draft.sheet(naming).answer_after(changed, topic))
      now == was or (topic == :figure(spot) and now == in_unit(was, unit))
    }
  } by {
    if last < 0 {
      putting_first(draft.sheet(naming), entries, entry, topic)
    } else {
      replacing(draft.sheet(naming), entries, last, entry, topic)
    }
  }
}
