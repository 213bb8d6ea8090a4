# Notes

## Open questions
- The spec gives no format for recipes or cookware, so this program defines its own.
- The spec doesn't say whether scaled amounts are rounded. They are, to what a cook can measure, and the ingredient list is the sum of the rounded amounts.
- The spec doesn't say what happens when the cookware isn't enough. No method is printed, and the message says what's short.

## Rules that must always hold
1. The amounts in the steps add up exactly to the ingredient list.
2. A mixture that's divided, reserved or cooked in batches is all used, and no more than all.
3. Nothing is used before it's made.
4. No occupied bowl or pan is reused, and none is overfilled.
5. Each phrase identifies just one mixture at that moment.
6. Work that's moved into waiting time never keeps a pan on the heat past its time.
