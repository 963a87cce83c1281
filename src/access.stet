// Who may do what. Every member may read, post and comment. Editors also add topics and flag posts,
// and an admin also appoints editors.
import server/verbs

pub const member_role = 0
pub const editor_role = 1
pub const admin_role = 2

pub type Editor = verbs.HasRole<Text, editor_role>
