// Looks over a finished reading for the choices that could have gone another way.

import ./find_place { Fit }
import ./layout { Layout, Part, Piece }
import ./places { PlaceName }
import ./street { has_street_type }
import ./tokens { is_identifier, is_letter_pair, is_lone_letter, is_number, is_plain_number }
import ./vocabulary { Vocabulary }
import ./word { Label, Word, joined }

pub type Doubt =
  // The word has one label, but could have had this other one.
  | ambiguous(Word, Label)
  // No comma follows the street, and it could have ended at another word.
  | unclear_street_end
  // These words were kept on a line of their own.
  | unrecognized(Text)
  | missing(Part)
  // The standard form would have been read as another address, so the text wasn't changed at all.
  | left_as_typed
  // This number was taken for the postal code, exactly as typed, though it fits no pattern.
  | invalid_postal_code(Text)
  // No city was typed, so this one was added from the postal code, which nothing then checks.
  | added_city(Text)
  // No listed place agrees with the city, the region and the postal code. These ones have the code.
  | no_place_fits(List<PlaceName>)

pub Doubt is Shown {
  fn text(self) -> Text {
    match self {
      :ambiguous(word, other) => {
        typed = word.typed.join(" ")
        "{typed} was read as {word.label.description}, but could be {other.description}"
      }
      :unclear_street_end => "it isn't clear where the street ends"
      :unrecognized(words) => "{words} wasn't recognized"
      :missing(part) => "no {part.description} was found"
      :left_as_typed => "the address was too unclear to rewrite, and was left as typed"
      :invalid_postal_code(code) => "{code} fits none of the postal code patterns"
      :added_city(city) => "the city {city} was added from the postal code"
      :no_place_fits([]) => "no listed place fits"
      :no_place_fits(places) => {
        names = places.map(place => "{place}").join(" or ")
        "no listed place fits, and the postal code is that of {names}"
      }
    }
  }
}

pub fn find_doubts(
  pieces: [Piece],
  fit: Fit,
  vocabulary: Vocabulary,
  layout: Layout,
) -> List<Doubt> {
  claim not result.has(:left_as_typed)

  missing = Part.all.filter(part => is_missing(part, pieces, layout))

  // A typed city that fits leaves no doubt about where it is, or about its words or the region's.
  is_city_known = not fit.places().is_empty() and not missing.has(:city)

  var doubts = List<Doubt>()
  for at, piece in pieces {
    invariant not doubts.has(:left_as_typed)

    if piece.is_added() { continue }
    match piece.part {
      none => doubts.push(:unrecognized(joined(piece.words)))
      some(:street) => {
        doubts += street_doubts(piece.words, missing, vocabulary)
        if pieces.get(at + 1) is some(next)
            and not (is_city_known and next.part == :city)
            and is_end_unclear(piece.words, next, vocabulary) {
          doubts.push(:unclear_street_end)
        }
      }
      some(:city | :region) if is_city_known => {}
      some(:city) => doubts += city_doubts(pieces, at, missing, vocabulary, layout)
      some(:unit) => if piece.words is [sign, number]
          and sign.typed == ["#"]
          and pieces.get(at + 1) is some(next)
          and may_begin_with_street(next, pieces, vocabulary) {
        doubts.push(:ambiguous(number, :house_number))
      }
      some(:region) => if may_be_in_city(piece, missing, vocabulary) {
        for word in piece.words { doubts.push(:ambiguous(word, :city)) }
      }
      some(:postal_code) => if vocabulary.postal_codes.standard(piece.tokens()) is none {
        doubts.push(:invalid_postal_code(joined(piece.words)))
      }
      else => {}
    }
  }

  if fit is :several_ways(_) { doubts.push_unique(:unclear_street_end) }

  for part in missing {
    match pieces.first_where(piece => piece.part == part) {
      none => doubts.push(:missing(part))
      some(added) => if part == :city { doubts.push(:added_city(joined(added.words))) }
    }
  }

  if fit is :no_place(with_code) { doubts.push(:no_place_fits(with_code)) }
  doubts
}

// Whether a part is expected and wasn't typed, even if a place has added it.
fn is_missing(part: Part, pieces: [Piece], layout: Layout) -> Bool {
  is_expected = match part {
    :house_number | :street => not pieces.any(piece => piece.part == :box)
    :city | :region | :postal_code => layout.has(part)
    :unit | :box | :country => false
  }

  is_expected and not pieces.any(piece => piece.part == part and not piece.is_added())
}

fn city_doubts(
  pieces: [Piece],
  at: Size,
  missing: [Part],
  vocabulary: Vocabulary,
  layout: Layout,
) -> List<Doubt> {
  require at < pieces.size
  claim not result.has(:left_as_typed)

  piece = pieces[at]

  var doubts = List<Doubt>()
  if missing.has(:region) and vocabulary.regions.has(piece.tokens()) {
    for word in piece.words { doubts.push(:ambiguous(word, :region)) }
  }

  if ends_in_own_region(piece, pieces, vocabulary) and piece.words.last() is some(last) {
    doubts.push(:ambiguous(last, :region))
  }

  if piece.words.last_where(word => is_number(word.text)) is some(number)
      and may_be_street_address(pieces, at, vocabulary, layout) {
    doubts.push(:ambiguous(number, :house_number))
  }

  before = pieces.get(at - 1)?.part
  if not piece.starts_segment and before is some(:street | :unit | :box) {
    number: Label = if before == :box { :box_number } else { :unit_number }
    doubts += unit_doubts(piece.words, number, vocabulary)
  } else if piece.words.first() is some(word)
      and word.label == :city
      and vocabulary.is_alike_unit_word(word.typed) {
    // Front Royal's key is the same either way, but that of "Apt PH Salem" isn't.
    doubts.push(:ambiguous(word, :unit_word))
  }

  if at == pieces.size - 1
      and vocabulary.country_names.ends(piece.tokens())
      and piece.words.last() is some(last) {
    doubts.push(:ambiguous(last, :country))
  }

  doubts
}

fn street_doubts(street: [Word], missing: [Part], vocabulary: Vocabulary) -> List<Doubt> {
  type_at = street.find_where(word => word.label == :street_type)

  var doubts = List<Doubt>()
  for at, word in street {
    other: Label? = match word.label {
      :street_name => other_label_of_name(street, at, type_at, vocabulary)
      :street_type if is_out_of_position(street, at, vocabulary) => :street_name
      else => none
    }

    if other is some(label) { doubts.push(:ambiguous(word, label)) }
  }

  // In "12 Broadway Hartford CT", the street has swallowed the city and the region.
  has_no_locality = missing.has(:city) and missing.has(:region)
  if has_no_locality and street.last() is some(last) and vocabulary.regions.has(last.typed) {
    doubts.push(:ambiguous(last, :region))
  }

  doubts
}

fn other_label_of_name(street: [Word], at: Size, type_at: Int?, vocabulary: Vocabulary) -> Label? {
  require at < street.size

  word = street[at]
  is_before_name = street.get(at + 1)?.label == :street_name
  is_after_name = street.get(at - 1)?.label == :street_name
  is_outermost = at == 0 or at == street.size - 1
  may_end_house_number = is_lone_letter(word.text) or is_plain_number(word.text)
  follows_name_and_type = type_at == at - 1 and street.get(at - 2)?.label == :street_name

  if is_outermost and vocabulary.directions.has(word.typed) { return :direction }
  if is_before_name and vocabulary.name_prefixes.has(word.typed) { return :name_prefix }
  if type_at is none and vocabulary.street_types.has(word.typed) { return :street_type }
  if word.text == "#" or vocabulary.is_alike_unit_word(word.typed) { return :unit_word }
  if follows_name_and_type { return :unit_number }
  if at == 0 and is_before_name and may_end_house_number { return :house_number }
  if at == street.size - 1 and is_after_name and is_number(word.text) { return :house_number }
  none
}

// A type on the unusual side of the name may be part of it, as in Court Yard but not in Avenue B.
fn is_out_of_position(street: [Word], at: Size, vocabulary: Vocabulary) -> Bool {
  require at < street.size

  name_after = street[at + 1..].first_where(word => word.label == :street_name)
  match vocabulary.type_position {
    :after_name => name_after is some(word) and not is_identifier(word.text)
    :before_name => name_after is none
  }
}

// The end is clear if a comma marks it, or if there's just one type and no direction beside it.
fn is_end_unclear(street: [Word], next: Piece, vocabulary: Vocabulary) -> Bool {
  if next.starts_segment or next.part is not none | some(:city) { return false }

  // A street can't end at its first word, even if that's St or Court.
  later_words = street.last_items(max(street.size - 1, 0))
  following = next.tokens()
  street.last()?.label != :street_type
    or vocabulary.directions.starts(following)
    or vocabulary.street_types.occurs_in(following)
    or later_words.count(word => vocabulary.street_types.has(word.typed)) > 1
}

// With no comma before it, a city may have taken in a unit or the end of a number, as in "Elm St
// Rear Salem" or "Apt 4 B Salem". They're only reported, since Front Royal and N Las Vegas are real
// cities.
fn unit_doubts(city: [Word], number: Label, vocabulary: Vocabulary) -> List<Doubt> {
  typed = city.map(word => word.typed.join(" "))

  var doubts = List<Doubt>()
  for at, word in city {
    if vocabulary.unit_words.starts(typed[at..]) {
      doubts.push(:ambiguous(word, :unit_word))
    } else if at == 0 and is_identifier(typed[at]) {
      doubts.push(:ambiguous(word, number))
    }
  }

  doubts
}

// "PO Box 7 #12, Salt Lake City" has the shape of "PO Box 7, #12, Main Street Salem".
fn may_begin_with_street(city: Piece, pieces: [Piece], vocabulary: Vocabulary) -> Bool {
  if city.part != :city or pieces.any(piece => piece.part == :street) { return false }
  name = city.tokens()
  name.size > 2 and has_street_type(name[..name.size - 1], vocabulary)
}

// A numbered city has the shape of a street address. That's only reported if it has a type and no
// street does, if it follows a region or a postal code that it should come before, or if it has
// enough words to hold a missing street that would come next.
fn may_be_street_address(
  pieces: [Piece],
  city: Size,
  vocabulary: Vocabulary,
  layout: Layout,
) -> Bool {
  require city < pieces.size

  has_only_type = has_street_type(pieces[city].tokens(), vocabulary)
    and not pieces.any(piece => piece.words.any(word => word.label == :street_type))
  is_misplaced = pieces.get(city - 1)?.part is some(before)
    and before is :region | :postal_code
    and layout.is_before(:city, before)
  may_run_into_street = layout.is_just_before(:city, :street)
    and pieces[city].words.size > 2
    and not pieces.any(piece => piece.part == :street)

  layout.is_before(:street, :house_number)
    and (has_only_type or is_misplaced or may_run_into_street)
}

// The region may have been typed twice. That's only reported, since East New York is a real place.
fn ends_in_own_region(city: Piece, pieces: [Piece], vocabulary: Vocabulary) -> Bool {
  region = (pieces.first_where(piece => piece.part == :region) else return false).tokens()
  name = city.tokens()
  any start in 1..name.size { vocabulary.regions.are_synonyms(name[start..], region) }
}

// With no comma before it, a region may be the end of a name, as in Port Washington or Oak Ct.
fn may_be_in_city(region: Piece, missing: [Part], vocabulary: Vocabulary) -> Bool {
  if region.starts_segment { return false }

  phrase = region.tokens()
  is_abbreviation = vocabulary.regions.is_abbreviation(phrase)
  if missing.has(:postal_code) {
    return not is_abbreviation or vocabulary.can_end_street(phrase)
  }

  // The MA of "Salem MA 01970" is plain even if its row has no longer spelling.
  is_plain = phrase is [token] and is_letter_pair(token) and not missing.has(:city)
  not is_abbreviation and not is_plain
}
