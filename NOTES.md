# Notes

## Open questions
- **Who may open an account?** Here anyone may, 600 at once from one address. Each can take 20 MB of
  memory or more, and 1 GiB of disk, and none can be closed. Once memory is full, uploads get 507,
  and so do verdicts when a small reserve is used up. Each account that's full of condemned files
  also adds about 25 ms to every page of the queue. Invitations would limit all that, and the next gap.
- **Should an ad's own copies make its files look common?** Here they do. Rarity is counted when a
  bundle is condemned, over every advertiser who has the file, even in held or condemned bundles. So a
  one-file ad that's already under 12 accounts can return unchanged, even if all 12 are condemned.
  Copies that come after a ban don't weaken that verdict, but do weaken later ones, so reversing it
  and giving it again releases them. The alternatives are to give a condemned file a least weight of
  50 before its discount, or to count only advertisers who have a cleared ad. Both hold more honest ads.
- **Should one advertiser's cleared ads each discount a file?** Here they do, so getting three harmless
  ads cleared, with a bad file unused in each, releases an ad that's held for that file alone. The
  alternative is to count advertisers with a cleared ad, and not the ads.
- **Should new evidence reopen a cleared bundle?** Here it doesn't: a reviewer's verdict stands until
  a reviewer changes it.
- **May an ad run before anyone has reviewed it?** Here it may, unless it's held.
- **May a reviewer judge their own bundle?** Here they may, so rule 4 doesn't bind an advertiser who
  has been made a reviewer. Refusing would leave them a second account, unless accounts are limited.
- **Must it be secret that a file is stored?** Here it isn't wholly, from someone who has the same
  bytes. Identical files have the same ETag, and only the first to upload one is charged quota. So an
  advertiser at their quota gets 201 for a stored file, even a held ad's, and 403 for a new one. The
  alternative is to charge each advertiser for all their files.
- **Are the weights right?** The spec gives no numbers. Those in README.md are a guess that hasn't
  been tried on real ads.

## Rules that must always hold
1. A file that's marked as trusted never counts against my bundle.
2. My bundle is held only for files that it shares with a condemned bundle, never with one that's
   merely held.
3. Reversing a verdict releases exactly the bundles that the remaining evidence wouldn't hold.
4. A held or condemned ad is never served, and nothing that an advertiser does can release it.
5. A rarer file never weighs less, and one that's in more cleared ads never weighs more.
6. Only reviewers give verdicts, trust files and see evidence. Other advertisers see nothing of mine
   but the ads that are served.
7. What I uploaded comes back byte for byte, even after a crash, and identical files are stored once.

## Other rules
- Bundles and accounts can't be edited or deleted, since any bundle may be needed as evidence.
- An upload is refused if a link couldn't reach one of its paths. So a path is UTF-8 with no
  backslash, control character or U+FFFD, and no part that's empty, `.` or `..`. Only its last part
  may have a semicolon, and not one that sets off a `.` or a `..`.
- A dismissed reviewer's decisions stand.
- Repeating a ruling replaces its reason and reviewer, but keeps its counts of advertisers. Reversing
  it and giving it again counts them afresh. Only the standing verdict is kept.
- A bundle whose verdict is reversed is scored like any other, so it may be held. Reversing when
  there's no verdict succeeds and changes nothing.
- A file can be trusted before anyone has uploaded it.
- A download that began before a hold runs to its end.
- A decision can reorder the queue, so a bundle may repeat or be skipped between its pages.
