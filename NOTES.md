# Notes

## Open questions about the spec
- **What is "a piece" of trimmings?** Carcasses and cuts are counted, and each piece has one use. Trimmings, bone and ground meat are loose, so one tub may be shared by weight between two patterns, and each gram has one use.
- **Does a plan bind the cutters?** Here it's a proposal, worked out afresh whenever it's asked for. A piece is committed when a cutter weighs it into a job, and no later plan offers it again.
- **What comes after "the cooler first"?** Here a plan uses finished cuts, then meat that's already broken, and then whole carcasses. It reports what's still short, and doesn't propose what to buy.

## Rules that must always hold
1. A piece of meat is never planned for two conflicting cutting patterns, or for a pattern and a customer.
2. Cuts, trimmings, bone and recorded loss add up to the starting weight in grams.
3. Cutting or grinding never gives meat a later use-by date than its earliest-dated source.
4. No meat leaves the cooler twice, and none goes missing from the books.
5. Meat that's past its use-by date is never cut, sold or promised to a customer.
6. Nothing is cut for an order that finished cuts in the cooler could fill.
