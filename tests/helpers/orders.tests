// Orders with exact counts, for the tests whose answers were worked out by hand.
import subgroups { Condition, Study }

// `kind` is what the features are read from.
pub data Order<Kind> { kind: Kind, is_hit: Bool }

pub fn batch<Kind: Copy + Owned>(kind: Kind, size: Size, hits: Size) -> List<Order<Kind>> {
  List.filled_by(size, at => Order { kind, is_hit: at < hits })
}

pub data Flags { is_weekend: Bool = false, is_prepaid: Bool = false }

// These have two causes, which overlap.
pub const flagged_orders: List<Order<Flags>> = batch(
  Flags { is_weekend: true, is_prepaid: true },
  40,
  30,
)
  + batch(Flags { is_weekend: true }, 160, 80)
  + batch(Flags { is_prepaid: true }, 100, 40)
  + batch(Flags {}, 700, 14)

pub fn by_flags(orders: [Order<Flags>]) -> Study<Order<Flags>> {
  var study = Study.new(orders, order => order.is_hit)
  study.add_flag("weekend", order => order.kind.is_weekend)
  study.add_flag("prepaid", order => order.kind.is_prepaid)
  study
}

pub fn flag(feature: Str, is_set: Bool = true) -> Condition {
  Condition { feature, test: :flag_is(is_set) }
}
