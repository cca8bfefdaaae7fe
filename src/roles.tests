// Accounts are saved with these, so another number would change what people may do.
expect Role.all.map(role => role.rank()) == [0, 2, 5]
