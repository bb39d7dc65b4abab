// Lemmas on plain lists, which know nothing of plots.

pub proof fn filters_commute<T: Exact>(xs: [T], f: fn(T) -> Bool, g: fn(T) -> Bool) {
  claim identical(xs.filter(f).filter(g), xs.filter(g).filter(f))
}

pub proof fn filter_twice<T: Exact>(xs: [T], f: fn(T) -> Bool, g: fn(T) -> Bool) {
  claim identical(xs.filter(f).filter(g), xs.filter(x => f(x) and g(x)))
}

pub proof fn count_splits<T: Exact>(xs: [T], f: fn(T) -> Bool, g: fn(T) -> Bool) {
  claim xs.count(f) == xs.count(x => f(x) and g(x)) + xs.count(x => f(x) and not g(x))
}
