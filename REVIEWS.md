# Reviews

## 2027-01-08, at 8458c38

### Bug: a good upload is accepted and lost if the stored copy of its bytes is damaged

It takes an earlier fault on the disk, but then it loses uploads that come afterward.

- **Input:** Ann uploads a bundle with `logo.png`. Stop the server, cut the one stored file in
  data/blobs to 100 bytes (or delete it), and start it again. Ann's download now gets 503, which is
  fair. Bob then uploads the same, whole bytes as `mine.png`, in a bundle of his own.
- **Right answer:** Bob's file comes back byte for byte (rule 7), since it arrived whole and nothing
  failed afterward. Failing that, his upload is refused, so that he knows that it wasn't kept.
- **What it did:** Bob gets 201 and `unreviewed`, but his bytes are nowhere in data/blobs. Downloading
  `mine.png` gets 503 from `/ads`, `/bundles` and `/review`, also after a restart. Ann's repeat of her
  upload gets 200 and mends nothing, so no upload can bring those bytes back.

I found no other bug.

### Gaps for the owner to decide

I saw each of these. They follow the rules as written, but could hurt someone.

1. **A mistaken call to condemn copies is hard to undo.** Blame a file, condemn its copies, and
   reverse the first verdict: that bundle is now held at 100 by its own copies. Trust the file, and the
   copies stay condemned, with a score of 0. Each needs its own reversal, up to 200 for each call.
2. **A cleared ad keeps running with a blamed file, and is hard to find.** It scores 100, but isn't in
   the queue, even with `min_score=1&related_to=`. The file's report counts it and doesn't name it. A
   reviewer has to page through `status=cleared`. (That it isn't reopened is settled.)
3. **An empty file is evidence.** Three honest ads have an empty `.keep`, and a bad one has an empty
   `x`. Condemning that one without blame holds all three at 76.
4. **An advertiser can find out which file is blamed.** Uploaded alone, that file gets `held` and the
   others `unreviewed`. With one space added it's served.
5. **Blaming one file can hold an ad that doesn't have it,** as NOTES.md warns, though rule 10 reads
   otherwise. L is condemned and has three cleared advertisers, so an ad with only L is served at 40.
   Condemn one of the cleared bundles, blaming only its script, and that ad is held at 50.
6. **One account may be enough to fill a small server.** With `STET_MEMORY` at 128 MiB, one advertiser
   filled it in a minute with 70,000 files, within their quota. Another's upload then got 507, as did 11
   of 12 calls to condemn copies. Single verdicts, logins and a restart still worked.

The owner has already accepted these, and they still happen:
- An unblamed script is served at 47 if twelve accounts had it before one was banned, and at 40 if
  three accounts get decoys cleared.
- Reversing a verdict and giving it again released twelve later copies, from 100 to 45.
- A reviewer can release their own held copy by trusting its file.

### What I tried

All of it was on the built server, over HTTP.

- **Scoring:** 2,640 random steps by 25 accounts, with restarts, against a model that I wrote from
  README.md. Previews, condemned copies, `/ads`, and the lists' orders and pages all agreed.
- **Input:** odd names and paths, repeated and unnamed parts, empty files, content that resembles a
  form's boundary, bad cursors and ids, and README.md's example.
- **Callers:** a stranger and another advertiser on the private routes, an admin dismissing
  themselves, idempotency keys, 16 racing uploads of one name, and six kills during uploads. Nothing
  that was acknowledged was lost, and each file was stored once.
- **Storage:** damaged and missing files, a damaged journal (the start is refused, or a torn last
  change is set aside and logged), a linked data folder, and a second server on the same data. Two
  earlier releases' data opens, and those releases then refuse it.
- **Size:** both quotas, 64 of the largest uploads at once, and 2,000 held bundles of 200 files. There
  the queue, a preview and a call to condemn copies each took under 1 s, and under 3 s beside 200
  clients fetching ads.

I didn't try a full disk or a power loss.

## 2027-01-08, a second review, at a81fcb6

I found no new bug. The one above is still there, and is easy to meet on a large scale: with all of
data/blobs missing, the server starts without a warning, `/healthz` says `ok`, and a new upload of
bytes that it once stored gets 201 and then 503.

### More gaps for the owner to decide

I saw each of these. None breaks a rule as it's written.

7. **A second reviewer can release a scam by agreeing that it's one.** Thirty-two advertisers have a
   script. One reviewer condemns a copy and blames it, which holds the other 31. Another, who hasn't
   seen that, sends a plain `condemned` for the same bundle. It gets 200, the blame is gone, and all 31
   are served at 24. The ticket asked that a repeat replace the blame, but a reviewer has no way to
   say "only if nobody has judged this yet".
8. **An admin's password can't be changed, and an admin can't be removed.** After a restart with a new
   `ADMIN_PASSWORD`, the old one still logs in and the new one gets 401. A second admin, added with a
   new `ADMIN_NAME`, gets 403 for dismissing the first, who can still clear ads. So a leaked password
   works for good. No route lists the reviewers either, so an admin can't check who has been appointed.
9. **Common files can hold every honest ad that uses them,** after a condemnation without blame.
   - A hundred advertisers share a template of six files. Condemn one ad, and the other 99 are held at
     54. A preview would show this.
   - A library that only the condemned advertiser had at the time still weighs 100 after a hundred
     others take it up, and holds them all. No preview could show this.
10. **A few large uploads at once can use up the open files.** With a hard limit of 1,024, four callers
    sent 48 bundles of 200 tiny files between them, and 35 got 503. With six callers, about 1 in 100
    downloads of someone else's ad got 503 too. So it went with a limit of 4,096 and 32 callers, all on
    one account. With a hard limit of 20,000, those 32 had no trouble. README.md names no such need.
11. **A proxy that guards `/join` has to decode the path first.** `POST /%6aoin` opens an account too,
    and that guard is all that README.md offers against a flood of accounts.

### What I tried

All of it was on the built server, over HTTP.

- **A failing disk:** "no space" and I/O errors, injected into its writes, syncs, opens, reads and
  deletes during 1,600 uploads mixed with verdicts. It recovered without a restart. After a kill, all
  that it had acknowledged was there, no refused upload was, and each file was stored once.
- **Kills:** 20 spread over a call that condemns 200 large copies, which saved all or none each time,
  and four while the journal was being rewritten, which lost none of the latest verdicts.
- **The data folder:** the journal's files removed, emptied or replaced while in use, a stored file
  with one byte changed, and data/blobs behind a link. It never sent wrong bytes. With the whole
  journal gone, it warns and starts empty, and leaves the stored files alone.
- **Memory:** 48 of the largest uploads at once in 128 MiB, 120 stalled uploads in 4 GiB, and a
  restart with memory full. Once 128 MiB was full, 127 of 886 verdicts on 200-file bundles fitted and
  the rest got 507, as README.md warns.
- **Size:** 2,000 advertisers with 4,879 bundles that share 200 files. The queue, a preview and a call
  to condemn copies each took under 1.3 s beside 400 clients fetching ads, and a restart took 3 s.
- **Input:** forms that are cut short, nested or encoded, escaped and look-alike paths, ranges, repeated
  and misspelled JSON fields, and huge numbers in queries.

I didn't try a power loss or a disk that's really full, or check again what README.md calls proved.
