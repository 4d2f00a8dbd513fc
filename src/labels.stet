// What layers and scenarios are called on the screen, where a long name has to be cut.
import extra/tui { Style }
import ./layer { Name }
import ./sheet { Heading }

// `number` is empty, or is like "3. ".
pub type Label { number: Text, name: Text }

// If any two of the names would look alike, they're all numbered from the first.
pub fn tell_apart(names: [Name]) -> List<Label> {
  are_distinct = Set.of(names.map(name => sheet.short(name))).size == names.size
  List.filled_by(names.size, at => {
    Label { number: if are_distinct { "" } else { "{at + 1}. " }, name: names[at] }
  })
}

pub fn Label.whole(self) -> Text { @number + @name }
pub fn Label.short(self) -> Text { sheet.short(@whole()) }

pub fn Label.heading(self, style: Style) -> Heading {
  plain = Heading.named(@name, style)
  Heading { ..plain, top: sheet.short(@number + plain.top) }
}
