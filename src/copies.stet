// The terms in which `expand` states its claims. None of this is built into the program.
part of expand

// A statement that has yet to be copied, with the arguments of the one use that it belongs to.
spec data Pending { statement: Statement, scope: Scope, depth: Int }

// What's left to copy once `count` statements have been. Copying a `use` puts the whole body of its
// tree next, whatever other uses of that tree have done.
spec fn pending_after(library: Library, root: Call, count: Int) -> [Pending] {
  decreases count

  if count <= 0 { return brought_in(library, root, Scope(), 0) }
  pending = pending_after(library, root, count - 1)
  next = pending.first() else return []
  :use(call) = next.statement.form else return pending[1..]
  brought_in(library, call, next.scope, next.depth) + pending[1..]
}

// A tree's body goes below the line that uses it, and sees that line's arguments and no others.
spec fn brought_in(library: Library, call: Call, outer: Scope, depth: Int) -> [Pending] {
  scope = by_position(parameters_of(library, call.name.text), values_in(call, outer))
  all_pending(statements_of(library, call.name.text), scope, depth)
}

spec fn all_pending(statements: [Statement], scope: Scope, depth: Int) -> [Pending] {
  statements.map(statement => Pending { statement, scope, depth: depth + statement.depth })
}

spec fn by_position(parameters: [Parameter], values: [Text]) -> Scope {
  last = values.size - 1
  if not 0 <= last < parameters.size { return Scope() }
  by_position(parameters, values[..last]).with_entry(parameters[last].name.text, values[last])
}

spec fn parameters_of(library: Library, name: Text) -> [Parameter] {
  if library.declarations.get(name) is some(declaration) { declaration.parameters } else { [] }
}

spec fn statements_of(library: Library, name: Text) -> [Statement] {
  declaration = library.declarations.get(name) else return []
  if declaration.meaning is :tree(body) { body } else { [] }
}

spec fn is_copy(line: Line, pending: Pending) -> Bool {
  plays(line.role, pending.statement.form, pending.scope)
    and line.place == pending.statement.place
    and line.depth == pending.depth
}

// The role does what the statement says, with the arguments that `scope` gives it.
spec fn plays(role: Role, form: Form, scope: Scope) -> Bool {
  match (role, form) {
    (:in_order, :sequence | :otherwise | :use(_)) => true
    (:choice, :choice) | (:interruptible_choice, :interruptible_choice) => true
    (:action(action), :do(call)) => action.bytes == spelling_in(call, scope)
    (:when(filled), :when(written)) | (:wait(filled), :wait_until(written)) =>
      conditions.is_filled_in(filled, written, scope)
    (:only_while(filled), :only_while(written)) => conditions.is_filled_in(filled, written, scope)
    (:within(copied), :within(steps)) => copied == steps
    else => false
  }
}

// What the uses that `expand` has begun have left to copy, from the innermost out.
spec fn left_of(library: Library, uses: [Use]) -> [Pending] {
  last = uses.last() else return []
  rest_of(library, last) + left_of(library, uses[..uses.size - 1])
}

spec fn rest_of(library: Library, begun: Use) -> [Pending] {
  body = statements_of(library, begun.tree_name)
  if not 0 <= begun.copied <= body.size { return [] }
  all_pending(body[begun.copied..], SpecMap.of(begun.bindings), begun.depth)
}

// How many lines the pending statements will expand to.
spec fn lines_in(pending: [Pending], counts: LineCounts) -> Int {
  pending.sum(one => sizes.lines_for(one.statement, counts))
}

spec fn are_counted(pending: [Pending], counts: LineCounts) -> Bool {
  every one in pending { sizes.is_counted(one.statement, counts) }
}

// The root's line, the copied lines and the pending ones add up to the root's count.
proof fn lines_add_up(library: Library, root: Call, copied: Int) {
  require library.line_counts.has(root.name.text) and copied >= 0
  require copied == 0 or not pending_after(library, root, copied - 1).is_empty()
  claim are_counted(pending_after(library, root, copied), library.line_counts)
  claim 1 + copied + lines_in(pending_after(library, root, copied), library.line_counts)
    == library.line_counts[root.name.text]
  decreases copied

  if copied == 0 {
    body_adds_up(library, root, Scope(), 0)  // At first, the root's whole body is pending.
  } else {
    lines_add_up(library, root, copied - 1)
    next = pending_after(library, root, copied - 1)[0]
    if next.statement.form is :use(call) { body_adds_up(library, call, next.scope, next.depth) }
  }
}

proof fn body_adds_up(library: Library, call: Call, outer: Scope, depth: Int) {
  require library.line_counts.has(call.name.text)
  claim are_counted(brought_in(library, call, outer, depth), library.line_counts)
  claim 1 + lines_in(brought_in(library, call, outer, depth), library.line_counts)
    == library.line_counts[call.name.text]
}
