// A complaint has a *charge*, which is fixed when it's accepted. That counts toward its source's
// quota for as long as the complaint is waiting or set aside, unless it's shelved.
part of state

// Each complaint counts for at least this much of a quota, which then limits their number too.
const min_charge = 4096

fn State.charge(edit self, name: Str, amount: Int) {
  var source = @source(name)
  source.unparsed_bytes += amount
  @sources.put(name, source)
}
