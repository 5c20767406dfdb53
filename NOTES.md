# Notes

## Open questions
- **When is a file's rarity measured?** If it were counted afresh, a banned ad could free itself by
  coming back under enough accounts. So it's counted once, when the bundle is condemned. An ad that
  was spread over many accounts *before* its ban still looks like a common library, and its copies
  are held only if they share enough files. Limiting who may open an account would close that gap.
- **Should new evidence reopen a cleared bundle?** Here it doesn't: a reviewer's verdict stands until
  a reviewer changes it.
- **May an ad run before anyone has reviewed it?** Here it may, unless it's held.
- **May a reviewer judge their own bundle?** Here they may, so rule 4 doesn't bind an advertiser who
  has been made a reviewer.
- **Are the weights right?** The spec gives no numbers. Those in README.md are a guess that hasn't
  been tried on real ads.

## Rules that must always hold
1. A file that's marked as trusted never counts against my bundle.
2. My bundle is held only for files that it shares with a condemned bundle, never with one that's
   merely held.
3. Reversing a verdict releases exactly the bundles that the remaining evidence wouldn't hold.
4. A held or condemned ad is never served, and nothing that an advertiser does can release it.
5. A rarer file never weighs less, and one that's in more cleared ads never weighs more.
6. Only reviewers give verdicts, trust files and see evidence. Other advertisers see nothing of mine
   but the ads that are served.
7. What I uploaded comes back byte for byte, even after a crash, and identical files are stored once.

## Other rules
- Bundles and accounts can't be edited or deleted, since any bundle may be needed as evidence.
- Sharing isn't wholly secret from someone who has the same bytes: identical files have the same
  ETag, and only the first advertiser to upload a file is charged quota for it.
- An upload is refused if a link couldn't reach one of its paths. So a path is UTF-8 with no
  backslash, control character or U+FFFD, and no part that's empty, `.` or `..`. Only its last part
  may have a semicolon, and not one that sets off a `.` or a `..`.
- A dismissed reviewer's decisions stand.
- Repeating a ruling replaces its reason and reviewer, but keeps its counts of advertisers. Reversing
  it and giving it again counts them afresh. Only the standing verdict is kept.
- A bundle whose verdict is reversed is scored like any other, so it may be held. Reversing when
  there's no verdict succeeds and changes nothing.
- A file can be trusted before anyone has uploaded it.
- A download that began before a hold runs to its end.
- A decision can reorder the queue, so a bundle may repeat or be skipped between its pages.
