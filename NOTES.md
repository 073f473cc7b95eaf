# Notes

## Open questions
SPEC.md is a short brief, so these were decided without the cooperative.

1. **Who pays for compensation?** The rules choose between the collectors who gained from the redraw and the cooperative's fund. The fund also pays whatever the gains can't cover.
2. **What is "route income"?** The fees that a route's households are charged, whether or not they pay. So poor collecting, a fee cut or a household that moves out earns no compensation.
3. **Is someone who gives up a building by choice, or retires, compensated?** Yes, since the brief says "anyone".
4. **Which month does a payment pay for?** The oldest unpaid one, unless its receipt names a month. A new collector could put off the old one's arrears by always naming their own month.
5. **Does paying ahead fix the price?** No. If the fee rises, the money covers fewer months. To honor the old price, start that household's new fee after its prepaid months.

## Rules that must always hold
1. A household never pays again for a month because its collector changed.
2. Every rupee that a household pays is accounted for: it goes to a month's fee, or is listed as overpaid.
3. A month's fee goes to the people who did that month's work, whoever collected it and however late.
4. Old arrears move no money until they're collected.
5. Transfers between collectors add up to zero in whole rupees, and leave everyone square.
6. Compensation is temporary, and never lifts anyone above what their old route would bring in.
7. Nobody pays more toward compensation than they gained.
