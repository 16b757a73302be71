// A complaint has a *charge*, which is fixed when it's accepted. That counts toward its source's
// quota for as long as the complaint is waiting or set aside, unless it's shelved.
part of state

// Each complaint counts for at least this much of a quota, which then limits their number too.
const min_charge = 4096

fn new_charge(mail_size: Int) -> Int { max(mail_size, min_charge) }

fn Source.can_take(self, charge: Int, quota: Int) -> Bool { @quota_used + charge <= quota }

// Shelved mail is only brought back up to half of the quota, since the rest is for new mail.
fn Source.can_take_back(self, charge: Int, quota: Int) -> Bool {
  2 * (@quota_used + charge) <= quota
}

fn State.add_charge(edit self, name: Str, charge: Int) {
  var source = @source(name)
  source.quota_used += charge
  @sources.put(name, source)
}
