// What a recipe can ask of an issue, and how far a running order falls short of it.
import json { Json }
import ./piece { Choice, Field, FieldName, max_pages, Pages, Piece }

pub type Demand = quota(Quota) | apart(Apart) | blank_pages(BlankPages)

pub Demand is Json { tag = :member("type") }

pub type Count = Int where 0 <= it <= max_pages
pub type Unit = pieces | pages

pub data Quota {
  of: Filter = Filter {},
  unit: Unit = :pieces,
  at_least: Count = 0,
  at_most: Count = max_pages,
} where at_least <= at_most, "at_least can't be more than at_most"

pub data Apart { pairs: Pairs, distance: Distance = :pieces_between(1) }
pub data BlankPages { at_most: Count }

// A piece matches if it has all of these values, and is the piece that's named, if one is.
pub data Filter { fields: Map<Text, Choice> = Map(), piece: Text? = none }

// Which pieces clash, unless they're in the same set. With `matching`, one has to match each
// filter, in either order.
pub type Pairs = same_author | same_value(FieldName) | matching(Filter, Filter)

// Blank pages don't count as pieces between.
pub type Distance = pieces_between(Pages) | whole_issue

pub fn Demand.filters(self) -> List<Filter> {
  match self {
    :quota(quota) => [quota.of]
    :apart(apart) => if apart.pairs is :matching(one, other) { [one, other] } else { [] }
    :blank_pages(_) => []
  }
}

// Whether each field and choice that it names is among these.
pub fn Demand.suits(self, fields: Map<Text, Field>) -> Bool {
  claim result == every name: Text { @suits_field(name, fields.get(name)) }

  if self is :apart(apart) and apart.pairs is :same_value(name) { return fields.has(name) }
  @filters().all(filter => {
    filter.fields.all((name, value) => fields.get(name) is some(field) and field.choices.has(value))
  })
}

// The same for just one field. `definition` is none if there's no such field.
pub fn Demand.suits_field(self, name: Str, definition: Field?) -> Bool {
  match self {
    :quota(quota) => quota.of.suits_field(name, definition)
    :apart(apart) => match apart.pairs {
      :same_author => true
      :same_value(compared) => compared != name or definition is not none
      :matching(one, other) =>
        one.suits_field(name, definition) and other.suits_field(name, definition)
    }
    :blank_pages(_) => true
  }
}

fn Filter.suits_field(self, name: Str, definition: Field?) -> Bool {
  value = @fields.get(name) else return true
  definition is some(field) and field.choices.has(value)
}

// ## What the demands mean

pub spec fn Demand.is_met(self, order: [Piece], page_count: Int) -> Bool {
  match self {
    :quota(quota) => quota.at_least <= quota.total(order) <= quota.at_most
    :apart(apart) => every later in 0..order.size {
      every earlier in 0..later { not apart.is_broken_by(order, earlier, later) }
    }
    :blank_pages(limit) => page_count - order.sum(piece => piece.details.pages) <= limit.at_most
  }
}

spec fn Filter.selects(self, piece: Piece) -> Bool {
  (@piece is none or @piece == piece.id) and every name, value in @fields {
    piece.fields.get(name) is some(values) and values.has(value)
  }
}

spec fn Quota.total(self, order: [Piece]) -> Int {
  order.sum(piece => if not @of.selects(piece) {
    0
  } else if @unit is :pages {
    piece.details.pages
  } else {
    1
  })
}

spec fn Pairs.includes(self, a: Piece, b: Piece) -> Bool {
  match self {
    :same_author => a.author_key == b.author_key
    :same_value(name) => a.fields.get(name) is some(ours)
      and b.fields.get(name) is some(theirs)
      and any value in ours { theirs.has(value) }
    :matching(one, other) =>
      (one.selects(a) and other.selects(b)) or (other.selects(a) and one.selects(b))
  }
}

spec fn are_in_one_set(a: Piece, b: Piece) -> Bool {
  a.set is not none and a.set?.label.id == b.set?.label.id
}

spec fn Apart.is_broken_by(self, order: [Piece], earlier: Int, later: Int) -> Bool {
  0 <= earlier < later < order.size
    and @pairs.includes(order[earlier], order[later])
    and not are_in_one_set(order[earlier], order[later])
    and if @distance is :pieces_between(needed) { later - earlier - 1 < needed }
}

// The piece comes too soon after one that it clashes with.
spec fn Apart.is_crowded(self, order: [Piece], later: Int) -> Bool {
  any earlier in 0..later { @is_broken_by(order, earlier, later) }
}

// The positions of such pieces, up to `end`.
spec fn Apart.crowded(self, order: [Piece], end: Int) -> [Int] {
  range_list(0, end).filter(later => @is_crowded(order, later))
}

// Of the pieces that the later one comes too soon after, this is the last.
spec fn Apart.is_nearest_clash(self, order: [Piece], earlier: Int, later: Int) -> Bool {
  @is_broken_by(order, earlier, later)
    and every between in earlier + 1..later { not @is_broken_by(order, between, later) }
}

// What each number in a shortfall has to be.
pub spec fn Demand.is_measured_by(
  self,
  shortfall: Shortfall,
  order: [Piece],
  page_count: Int,
) -> Bool {
  opaque
  Shortfall { misses, found, too_close } = shortfall
  match self {
    :quota(quota) => {
      total = quota.total(order)
      excess = if total < quota.at_least {
        quota.at_least - total
      } else if total > quota.at_most {
        total - quota.at_most
      } else {
        0
      }

      found is some(counted) and counted == total and misses == excess and too_close.is_empty()
    }
    :apart(apart) => {
      crowded = apart.crowded(order, order.size)
      found is none
        and misses == crowded.size
        and too_close.size == crowded.size
        and every at, later in crowded {
          any earlier in 0..later {
            apart.is_nearest_clash(order, earlier, later)
              and too_close[at].0 == order[earlier].id
              and too_close[at].1 == order[later].id
          }
        }
    }
    :blank_pages(limit) => {
      blank = page_count - order.sum(piece => piece.details.pages)
      excess = if blank > limit.at_most { blank - limit.at_most } else { 0 }
      found is some(counted) and counted == blank and misses == excess and too_close.is_empty()
    }
  }
}

// ## Assessing a running order

// `misses` is how many pieces or pages are lacking, in excess, or too close to an earlier one.
// `found` is what a quota or a limit counted, and `too_close` has pairs of ids.
pub data Shortfall { misses: Int, found: Int? = none, too_close: List<(Text, Text)> = [] }

pub fn Demand.assess(self, order: [Piece], page_count: Pages) -> Shortfall {
  claim result.misses >= 0 and (result.misses == 0) == @is_met(order, page_count)
  claim @is_measured_by(result, order, page_count)

  match self {
    :quota(quota) => {
      found = order.sum(piece => quota.share(piece))
      Shortfall { misses: max(quota.at_least - found, 0) + max(found - quota.at_most, 0), found }
    }
    :apart(apart) => {
      too_close =
        apart.clashes(order).map(((earlier, later)) => (order[earlier].id, order[later].id))
      Shortfall { misses: too_close.size, too_close }
    }
    :blank_pages(limit) => {
      found = page_count - order.sum(piece => Int(piece.details.pages))
      Shortfall { misses: max(found - limit.at_most, 0), found }
    }
  }
}

fn Filter.matches(self, piece: Piece) -> Bool {
  claim result == @selects(piece)

  if @piece is some(id) and id != piece.id { return false }
  @fields.all((name, value) => piece.fields.get(name) is some(values) and values.has(value))
}

// How much a piece adds toward the quota.
pub fn Quota.share(self, piece: Piece) -> Int {
  if not @of.matches(piece) { return 0 }
  match @unit {
    :pieces => 1
    :pages => piece.details.pages
  }
}

// A piece clashes with one that bears a mark which it shuns. So a running order can be checked in
// one pass, without comparing every pair.
pub data Marks { bears: List<Text> = [], shuns: List<Text> = [] }

pub fn Pairs.marks(self, piece: Piece) -> Marks {
  claim every mark: Text { result.bears.has(mark) == @is_borne(piece, mark) }
  claim every earlier: Piece {
    @includes(earlier, piece) == any mark in result.shuns { @is_borne(earlier, mark) }
  }

  match self {
    :same_author => Marks { bears: [piece.author_key], shuns: [piece.author_key] }
    :same_value(name) => {
      values = piece.fields.get(name) else return Marks {}
      Marks { bears: values.map(value => value), shuns: values.map(value => value) }
    }
    :matching(one, other) => {
      var marks = Marks {}
      if one.matches(piece) {
        marks.bears.push("one")
        marks.shuns.push("other")
      }

      if other.matches(piece) {
        marks.bears.push("other")
        marks.shuns.push("one")
      }

      marks
    }
  }
}

spec fn Pairs.is_borne(self, piece: Piece, mark: Str) -> Bool {
  match self {
    :same_author => mark == piece.author_key
    :same_value(name) => piece.fields.get(name) is some(values)
      and any value in values { value == mark }
    :matching(one, other) =>
      (mark == "one" and one.selects(piece)) or (mark == "other" and other.selects(piece))
  }
}

// For each piece that comes too soon after one that it clashes with, returns the position of the
// nearest such piece, and its own.
fn Apart.clashes(self, order: [Piece]) -> List<(Size, Size)> {
  claim every pair in result { @is_nearest_clash(order, pair.0, pair.1) }
  claim result.map(pair => Int(pair.1)) == @crowded(order, order.size)

  var seen = Map<Text, Sighting>(), found = List<(Size, Size)>()
  for later, piece in order {
    invariant every mark: Text { @pairs.is_tracked_by(seen.get(mark), mark, order, later) }
    invariant every pair in found { @is_nearest_clash(order, pair.0, pair.1) }
    invariant found.map(pair => Int(pair.1)) == @crowded(order, later)

    marks = @pairs.marks(piece)
    nearest = latest(seen, marks.shuns, order, piece)
    prove if nearest is some(earlier) { earlier < later and @pairs.includes(order[earlier], piece) }
    prove every at in 0..later {
      if @pairs.includes(order[at], piece) and not are_in_one_set(order[at], piece) {
        nearest is some(earlier) and at <= earlier
      }
    }

    if nearest is some(earlier) and @distance.reaches(later - earlier) {
      prove @is_nearest_clash(order, earlier, later)
      prove @is_crowded(order, later)
      prove @crowded(order, later + 1) == @crowded(order, later) + [later]
      found.push((earlier, later))
    } else {
      prove not @is_crowded(order, later)
      prove @crowded(order, later + 1) == @crowded(order, later)
    }

    record(edit seen, marks.bears, order, later)
  }

  found
}

// Whether two pieces whose positions differ by this much are too close.
fn Distance.reaches(self, places: Int) -> Bool {
  match self {
    :pieces_between(needed) => places <= needed
    :whole_issue => true
  }
}

// Where a mark was last seen, and where it was last seen before that outside that piece's set.
data Sighting { last: Size, outside_set: Size? }

// The sighting is right for the pieces before `end`.
spec fn Pairs.is_tracked_by(
  self,
  sighting: Sighting?,
  mark: Str,
  order: [Piece],
  end: Int,
) -> Bool {
  if end > order.size { return false }
  Sighting { last, outside_set } = sighting
    else return every at in 0..end { not @is_borne(order[at], mark) }
  last < end
    and @is_borne(order[last], mark)
    and (if outside_set is some(at) {
      at < last and @is_borne(order[at], mark) and not are_in_one_set(order[at], order[last])
    })
    and every at in 0..end {
      if @is_borne(order[at], mark) and at != last {
        at < last
          and (are_in_one_set(order[at], order[last])
            or (outside_set is some(outside) and at <= outside))
      }
    }
}

// Where the mark was last seen, leaving out the pieces of this one's set.
fn last_outside_set(seen: Map<Text, Sighting>, mark: Str, order: [Piece], piece: Piece) -> Size? {
  sighting = try seen.get(mark)
  if order[sighting.last].shares_set_with(piece) { sighting.outside_set } else { sighting.last }
}

fn latest(seen: Map<Text, Sighting>, marks: [Text], order: [Piece], piece: Piece) -> Size? {
  proved require every _, sighting in seen { sighting.last < order.size }
  claim if result is some(at) {
    any mark in marks { last_outside_set(seen, mark, order, piece) == at }
  }

  claim every mark in marks {
    if last_outside_set(seen, mark, order, piece) is some(last) {
      result is some(at) and last <= at
    }
  }

  marks.filter_map(mark => last_outside_set(seen, mark, order, piece)).max()
}

fn record(edit seen: Map<Text, Sighting>, marks: [Text], order: [Piece], at: Size) {
  proved require at < order.size and every _, sighting in seen { sighting.last < at }
  claim every mark: Text {
    seen.get(mark)
      == if marks.has(mark) {
        some(Sighting { last: at, outside_set: last_outside_set(old seen, mark, order, order[at]) })
      } else {
        (old seen).get(mark)
      }
  }

  earlier = marks.map(mark => last_outside_set(seen, mark, order, order[at]))
  for i, mark in marks { seen[mark] = Sighting { last: at, outside_set: earlier[i] } }
}
