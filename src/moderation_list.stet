// GET /moderation, which lists what the editors have decided.
part of moderation

type Action = hide | unhide | suspend | reinstate

data DecisionView is Json {
  at: Moment,
  editor: Text,
  action: Action,
  reason: Text?,
  post: Text? = none,
  comment: Text? = none,
  member: Text? = none,
}

table action_on(target: Target, is_undoing: Bool) -> Action {
  :member(_) | false => :suspend
  :member(_) | true  => :reinstate
  _          | false => :hide
  _          | true  => :unhide
}

fn view(accounts: Members, decision: Decision) -> DecisionView {
  Decision { byline, target, reason } = decision
  action = action_on(target, is_undoing: reason is none)
  shown = DecisionView { at: byline.at, editor: byline.name, action, reason }
  match target {
    :post(id) => DecisionView { ..shown, post: id }
    :comment(post_id, id) => DecisionView { ..shown, post: post_id, comment: id }
    :member(id) => DecisionView {
      ..shown,
      member: (accounts.get(id) else panic("no account is removed")).name,
    }
  }
}

fn list(_: Editor, request: Request, query: PageQuery) -> Listing<DecisionView> {
  (current, accounts) = state_and_accounts()
  saved_state.read(request, current, state => {
    newest_first = state.decisions.all().reversed()
    listing(newest_first.page(query.from, query.limit, (_, decision) => view(accounts, decision)))
  })
}
