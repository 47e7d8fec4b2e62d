// The staff's working copy of a solution. Students never see it.
import server/store
import ./checker { Checked }

// `revision` goes up with each edit, so that a request can say which text it's about.
pub type Draft { pub readonly revision: Int, pub readonly checked: Checked }
pub Draft is store.Row, Equal

pub fn Draft.new(take checked: Checked) -> Draft { Draft { revision: 1, checked } }

pub fn Draft.revise(edit self, take checked: Checked) {
  claim @revision > old @revision

  @revision += 1
  @checked = checked
}
