// Plans a two-way sync of two folders, from their listings and a record of their last agreement.
