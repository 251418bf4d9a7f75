/*
  Every size of window that a style sheet asks about. A block for one begins `@variant phone`, which
  the build turns back into its `@media`. With none of them, a window has the full-size layout.
  A query with commas needs the longer form, with `@slot`.

  Layouts overlap, so a sheet's blocks go from the general to the particular. Each of these numbers
  has to change in all its places together, and in windows.tests, which tries both sides of most.

    700 wide     where a phone ends: phone, small-piers, small-boatyard and narrow-plot
    500 high     the same, on its side: phone, sideways-phone and short-laptop
    640 wide     where two piers fit in a row: sideways-phone, paired-piers and wide-boatyard
    650 high     where four rows of piers fit: small-piers, paired-piers and short-laptop
    680 high     the same, under a banner of two rows: small-piers and paired-piers
    1000 wide    where the banner takes one row: two-row-banner, and the three with 650

  The two boatyards also share a 680, which is their own.
*/

/* A phone either way up, or a window as small. Type and margins shrink, and two coaches show. */
@custom-variant phone {
  @media (width < 700px), (height < 500px) { @slot; }
}

/* A phone on its side. The title goes, and the banner and the lake each take one low row. */
@custom-variant sideways-phone (@media (640px <= width) and (height < 500px));

/* Any window with no room for four piers of full size, and so every phone. One notice shows. */
@custom-variant small-piers {
  @media (width < 700px), (width < 1000px) and (height < 680px), (height < 650px) { @slot; }
}

/* Those of them that are short, and wide enough for two piers to a row. */
@custom-variant paired-piers {
  @media (640px <= width < 1000px) and (height < 680px), (640px <= width) and (height < 650px) { @slot; }
}

/* Those of them that are a small laptop's, where the advice has its full size again. */
@custom-variant short-laptop (@media (width >= 1000px) and (500px <= height < 650px));

/* The boatyard shrinks to show every button, and in a short window it widens too. */
@custom-variant small-boatyard {
  @media (width < 700px), (height < 680px) { @slot; }
}

@custom-variant wide-boatyard (@media (640px <= width) and (height < 680px));

/* These go by width alone. As a window narrows, each is added to those before it. */
@custom-variant two-row-banner (@media (width < 1000px));
@custom-variant two-row-fleet (@media (width < 860px));
@custom-variant narrow-plot (@media (width < 700px));
@custom-variant full-width-notices (@media (width < 640px));
@custom-variant upright-phone (@media (width < 560px));
@custom-variant narrowest-phone (@media (width < 360px));
