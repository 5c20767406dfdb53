# Quarantine for Related Ads

When an advertising exchange bans a deceptive ad, it often comes back under another account. This HTTP
service stores the exchange's ads, traces a banned one to its unusual files, and stops serving the other
ads that contain them until someone has looked.

Three kinds of people use it:
- **Advertisers** upload ads. Each ad is a *bundle* of files, such as scripts and pictures. Anyone who
  opens an account is an advertiser.
- **Reviewers** give bundles a *verdict*, which *condemns* a bad one or *clears* an honest one. A bundle
  that shares enough with condemned ones is *held*, and waits in the reviewers' queue. Reviewers can also
  *blame* the files that make an ad bad, and *trust* a common file so that it never counts against one.
- **Admins** are reviewers who can also appoint and dismiss reviewers. Whoever runs the server names the
  first admin as it starts.

The exchange fetches ads from `/ads`, which needs no account, and serves none that's held or condemned.

## Catching an ad that comes back

Build the server, and start it with an admin called chief. It keeps its data in data/, and this example
expects that there's none yet.

    stet build
    ADMIN_NAME=chief ADMIN_PASSWORD='a long password' tmp/main

Run the rest in another shell, which needs `curl` and `jq`. Each line that starts with `#` shows what
the command above it prints. First, the advertisers Ann and Bo open accounts, and Chief logs in.

    url=http://127.0.0.1:8080
    enter() { curl -s $url/$1 -d name=$2 -d 'password=a long password' | jq -r .token; }
    ann=$(enter join ann); bo=$(enter join bo); chief=$(enter login chief)
    review() { curl -s --oauth2-bearer $chief -X $1 "$url/review/$2" "${@:3}"; }

Ann uploads a deceptive ad, and Chief condemns it.

    script='alert("You won!")'
    prize=$(echo "$script" | curl -s $url/bundles --oauth2-bearer $ann \
      -F name=prize -F 'file=@-;filename=prize.js' | jq -r .id)
    review PUT bundles/$prize/verdict --json '{"ruling": "condemned"}' | jq -c '{name, status}'
    # {"name":"prize","status":"condemned"}

Bo uploads the same script under another name. It isn't served, and it shows up in the queue, since a
score of 50 is enough for a hold.

    shoes=$(echo "$script" | curl -s $url/bundles --oauth2-bearer $bo \
      -F name=shoes -F 'file=@-;filename=js/shoes.js' | jq -r .id)
    curl -s $url/ads/$shoes/files/js/shoes.js | jq -c '{error}'
    # {"error":"not_found"}
    review GET queue | jq -c '.bundles[] | {name, status, score}'
    # {"name":"shoes","status":"held","score":100}

Its evidence says why. One file gives the whole score, because one bundle with that file is condemned
and only one advertiser had it at the time.

    review GET bundles/$shoes | jq -c '.evidence[] | {weight, condemned_bundles, advertisers_when_condemned}'
    # {"weight":100,"condemned_bundles":1,"advertisers_when_condemned":1}

Chief blames that file by its digest. It then weighs 100 however common it is, and the verdict says
nothing about any other file of Ann's ad.

    digest=$(review GET bundles/$shoes | jq '.evidence[0].digest')
    review PUT bundles/$prize/verdict --json '{"ruling": "condemned", "blame": ['$digest']}' |
      jq -c '.evidence[] | {weight, blamed_bundles}'
    # {"weight":100,"blamed_bundles":1}

If Chief was wrong, he can reverse the verdict. A preview shows first which other ads that would hold or
release, and afterward Bo's ad is served.

    review POST bundles/$prize/preview --json '{"ruling": "reversed"}' |
      jq -c '{holds: [.would_hold.bundles[].name], releases: [.would_release.bundles[].name]}'
    # {"holds":[],"releases":["shoes"]}
    review DELETE bundles/$prize/verdict | jq -c '{name, status}'
    # {"name":"prize","status":"unreviewed"}
    curl -s $url/ads/$shoes/files/js/shoes.js
    # alert("You won!")

## Scoring

Files are matched by their SHA-256 *digest*, so a new name hides nothing, but a changed byte does.
A condemnation *covers* all its bundle's files, unless it has `blame`, a list of some of their
digests. Then it covers only those, and says nothing about the rest.

A file that's trusted, or that no standing condemnation covers, weighs 0. Otherwise, one that any of
them blames weighs 100. For any other, rounding down:

    rarity = 1000 / (9 + max(1, had - condemned advertisers + 1))
    weight = rarity * 2 / (2 + cleared advertisers)

Each condemnation saves how many advertisers have the file, and `had` is the lowest such count among
those that stand and cover it. The other two count the different advertisers of those bundles, and of
the bundles with the file that stand cleared. An advertiser with both kinds counts in both.
Reviewers see the three as `advertisers_when_condemned`, `condemned_advertisers` and
`cleared_advertisers`.

A bundle's score is the sum of its distinct files' weights. Its status is `condemned` or `cleared` if
a reviewer has said so, whatever evidence comes later. Otherwise it's `held` with a score of 50 or more,
and `unreviewed` below that. Cleared and unreviewed ads are served.
So a single unblamed file holds a bundle if up to ten advertisers besides the condemned ones had
it, and cleared ads from three advertisers are enough to stop it doing so alone.

## Routes

| Who | Route | What it does |
|-|-|-|
| Anyone | `POST /join`, `POST /login` | Takes `name` and `password`, and returns an `id` and a bearer `token` |
| | `GET /ads/:id`, `GET /ads/:id/files/PATH` | Serves an ad's file list or a file. It's 404 while the ad is held or condemned |
| Advertiser | `POST /bundles` | Takes a multipart form with a `name` and files, whose file names are their paths. Any other part gets 400. The same name again gets 200 with the same files, and 409 with others |
| | `GET /bundles`, `GET /bundles/:id`, `GET /bundles/:id/files/PATH` | Their own bundles and statuses, without evidence |
| | `POST /logout` | Ends the session |
| Reviewer | `GET /review/queue` | The held bundles, highest score first. `min_score=1` adds weaker matches, and `related_to=ID` keeps those that share a weighted file with that bundle |
| | `GET /review/bundles` | All bundles, newest first. `status` keeps those with that status, and `file=DIGEST` those that have that file. So `status=cleared&file=DIGEST` finds the cleared ads that run with a blamed file |
| | `GET /review/bundles/:id`, `GET /review/bundles/:id/files/PATH` | A bundle with its evidence: each file that counts, why it weighs what it does, and up to ten condemned `sources`, starting with its `blamed_bundles`. It also has the verdict's `blame`, if any, and how many `advertisers` have each of its `files` now |
| | `PUT`, `DELETE /review/bundles/:id/verdict` | Gives or reverses a verdict: a `ruling` of `condemned` or `cleared`, an optional `reason`, and for a condemnation an optional `blame`. Blame that's empty or isn't the bundle's gets 400. It's 403 on one's own bundle. A condemnation that would drop a file from the bundle's standing blame gets 409, unless it has `"replace": true` |
| | `POST /review/bundles/:id/preview` | Takes a verdict's body, whose `ruling` may also be `reversed`, refuses what that would, and changes nothing. Returns the `status` that this bundle would have, and the others that it `would_hold` and `would_release`. Each has their `count`, their number of `advertisers` and the oldest 200 `bundles` |
| | `GET /review/files/:digest`, `GET /review/trusted` | One file's weight, or the trusted files |
| | `POST /review/files/:digest/condemn` | Given `{}` or a `reason`, condemns the oldest 200 held bundles that have this file, each by an ordinary verdict that blames just that file. Returns those `bundles`, and how many are `remaining` for further calls. The caller's own stay held, and aren't counted. It's 409 unless a standing condemnation blames the file and it isn't trusted |
| | `PUT`, `DELETE /review/trusted/:digest` | Trusts a file, given `{}` or a `reason`, or stops trusting it |
| Admin | `GET /reviewers` | The `reviewers` and admins, oldest account first, each with an `id`, a `name` and whether they're an `admin` |
| | `PUT`, `DELETE /reviewers/:id` | Makes someone a plain reviewer, or dismisses them. They're then an advertiser, with the same password and sessions, and their decisions and appointments stand. It's 403 for oneself or a later admin. Admins who were saved before they had ranks are equals, and get 403 for each other |

Lists take a `limit` of up to 200, and `from`, which is the previous page's `next`. Go on until
there's no `next`, since a page may be short, and with `status=held` or `status=unreviewed` even empty.

Files are sent as downloads, with scripts, HTML and CSS as plain text, so that an ad can't run as part
of this site.

An upload may have 200 files and 10 MiB, counting the form's own headers. An advertiser may store
1 GiB, and list 100,000 files over all their bundles. A name may have 200 bytes, a path 255 and a
reason 2,000.

A file whose stored copy is damaged or missing gets 503. Any accepted upload of the same bytes, even a
repeat, mends it for every bundle that has it, and it then counts against the quota of whoever mended it.
Nothing looks for damage before a download or an upload meets it, and `/healthz` doesn't show it.

That a file is stored isn't secret from someone who has the same bytes. Identical files have the same
ETag, an upload takes a little longer to read back a stored copy, and an advertiser at their quota gets
201 for a stored file and 403 for a new one.

## Operating a server

The server listens on `HOST`:`PORT` (127.0.0.1:8080), and keeps its data in `DATA` (data/). `ADMIN_NAME`
and `ADMIN_PASSWORD` add an admin as it starts.

**It needs a hard limit of at least 1,024 open files** (`ulimit -Hn`). It then saves 200 uploaded files
at a time, which is one of the largest bundles, and keeps up to 407 connections. From 3,200 up, uploads
get an eighth of the limit, at two for each file, and connections three quarters. Other uploads wait
their turn. After 20 s, or if too many are waiting, one gets 503 with `Retry-After` and saves nothing.

**To retire an admin whose password has leaked,** add another, since a password can't be changed:
1. Restart with a new `ADMIN_NAME` and `ADMIN_PASSWORD`. The name has to be one that nobody has had, or
   no admin is added. The new admin outranks all the earlier ones.
2. Log in as the new admin, find the old one's `id` at `GET /reviewers`, and send
   `DELETE /reviewers/ID`. Their password and tokens then only give an advertiser's access, and no
   restart gives the role back.
3. Dismiss anyone on that list whom you didn't appoint. Decisions that were made meanwhile still stand,
   so look through `/review/bundles?status=cleared`, `status=condemned` and `/review/trusted`.

**Restrict who can reach `/join`,** as with a proxy, since anyone who can may open an account. Enough
accounts can slow the queue, previews and the condemning of copies, fill the memory and then stop
verdicts. The proxy has to decode the path first, since `/%6aoin` opens an account too.

**Take a backup before you upgrade.** The first start on data from a release that had no counts of
advertisers adds its verdicts to them, and that release can't open the data afterward. That takes disk and
memory. If memory is already nearly full, the start ends with "memory is full", and goes on where it
stopped once `STET_MEMORY` is raised. Nor can a release without blame open data that has some.
A verdict that an earlier release let someone give on their own bundle stands, until another reviewer
changes it.

## Limits

- **A mistaken call to condemn copies is hard to undo.** Each copy needs its own reversal, up to 200 for
  each call. Until then they blame the file themselves, so reversing the first verdict leaves that bundle
  held. Trusting the file leaves them condemned.
- **A condemnation without blame can hold honest ads** that share only common files with it, such as an
  empty `.keep`, or a template whose weak files add up. A preview shows those. It can't show later ones:
  a library that only the condemned advertiser had still weighs 100 after a hundred others take it up.
  Blame the bad files, or trust the common ones.
- **Blaming one file can hold an ad that doesn't have it.** Condemning a cleared bundle ends its
  clearance of all its files, so another condemnation of one of those may weigh more.
- **An advertiser can find out which file is blamed,** by uploading each one alone. With one byte
  changed, it's served.
- **An unblamed script can be kept running.** It's served at 47 if twelve accounts had it before one was
  banned, and at 40 if three accounts get decoys cleared. Reversing a verdict and giving it again counts
  the advertisers afresh, which can release later copies.
- **A reviewer can release their own held copy,** by trusting its file.
- **One account may be enough to fill a small server.** With `STET_MEMORY` at 128 MiB, 70,000 files do,
  which is within the quota. Uploads and calls to condemn copies then get 507, and so in the end do
  verdicts on large bundles.
- **No password can be changed.** Retire the admin or dismiss the reviewer, and use a new account.

## What's checked

The rules for holding an ad are proved. A bundle is held exactly when it has no verdict and scores 50 or
more, a trusted file adds nothing to a score, and every hold comes from a file that's shared with a
condemned bundle. It's also proved that only reviewers and admins make decisions, that nobody judges their
own bundle, and that the lookup behind `/ads` never finds one that's held or condemned.

Other things that you'd rely on are only tested: that files come back byte for byte, that data survives a
crash or a failing disk, that only admins appoint reviewers, and that each route calls the proved code
correctly. So is a file's exact weight, where its condemnations saved different counts of advertisers.

To check it all, run `stet prove --thorough` and `stet test --thorough --scripts`.

### In detail

The numbers are those of the rules in NOTES.md. All the proofs have these limits:
- They take the server library's word for its tables, indexes and sign-in.
- They say nothing of a request that panics, or that runs out of time, memory or disk.
- They cover the record of each file, and not its bytes on disk.
- Apart from the first group below, they're about the code that a route calls. That the route hands
  it the right caller, path and body, and sends back its answer, is only tested.

**Proved of every change,** including those of routes that are added later:
- Only reviewers and admins change a verdict or a file's trust (6). The one exception is the upgrade
  at the start, which only adds whose bundle each old verdict is on.
- Anyone else's change leaves every decision and stored bundle as it was, so it can't release a held or
  condemned bundle (4). A new upload of that ad is another bundle, with its own score.
- Nobody gives, changes or reverses a verdict on their own bundle (4).
- Each verdict is on a stored bundle, and lists exactly its files (2).
- The running counts of advertisers agree with the stored bundles and the standing verdicts (5, 8).
- A bundle belongs to whoever uploaded it, and its record never changes. A file's record is never
  removed, and only ever names a copy that was saved with that digest (7).

All but the running counts are also checked before each change is saved. None covers who's made a
reviewer. That only admins do so is tested, and package.stet lets only src/accounts.stet set a role.
A new admin's role is proved to be above all those that were found at the start. The rest of rule 15
is only tested, against a model of the roles.

**Proved of an upload (7):**
- A form that's accepted gives one entry for each of its files, with that file's path, digest and size,
  and has no other part but its name. That a good form is accepted is only tested.
- Each file that's saved has a record under its digest. If there's one already, the earlier copy is
  kept, unless it was found to be damaged, and then the upload's takes its place. Finding the damage is
  only tested.
- A retry gets only the caller's own bundle, with the same name and files.

**Proved of the scoring:**
- A bundle is held exactly when it has no verdict and scores 50 or more. Its score counts each
  distinct file once, by the formula above, so adding files doesn't lower it. That the formula's `had`
  is the lowest count is only tested.
- A trusted file adds nothing (1), and nor does one that's in no condemned bundle. So a held bundle
  always shares an untrusted file with a stored bundle that stands condemned, and if that
  condemnation has blame, it's a blamed file (2).
- A blamed file that isn't trusted weighs 100, and holds each bundle that has it and no verdict (9).
- A verdict on someone else's stored bundle is refused in exactly two cases. Its blame isn't a
  condemnation's, is empty or has a file that the bundle doesn't, or it's a condemnation that would drop
  standing blame and has no `replace`. The blame that's saved is what was given, and a refusal changes
  nothing.
- Without `replace`, condemning a bundle never stops any file being blamed (14).
- Giving or reversing a verdict, and trusting a file or ceasing to, change that decision and no
  other.
- An advertiser counts once among a file's cleared advertisers if any of their bundles with it stands
  cleared, and otherwise not at all. The same goes for the condemnations that cover it (2, 3, 8).
- A new ruling saves how many different advertisers have each file, and a repeated one keeps its
  counts. A lower `had` or more condemned advertisers never lower a weight, and more cleared
  advertisers never raise it (5).

**Proved of the lookups behind today's routes:**
- `/ads` finds the bundle that was asked for exactly when it's neither held nor condemned, and a
  download there sends only one of that bundle's files (4).
- The queue's search finds each bundle that has no verdict and reaches `min_score`, once and with its
  true score, and no others. At 50, those are exactly the held ones. The search for `related_to` finds
  exactly the bundles that share a weighted file.
- The weights in a bundle's evidence are those of its own files, and add up to its score.
- The `/review` routes are for staff, and `/bundles` lists and downloads only the caller's own (6).
- `GET /bundles/:id` reveals only the caller's own bundle and its status, and `GET /ads/:id` only a
  served ad's files, even by how they refuse (6). That doesn't cover timing, the list at `GET /bundles`,
  an upload's reply or a download's headers. The last two can show that a file is stored.

**Proved of a preview (10):**
- It saves nothing, which the compiler checks.
- It tries out exactly the change that the verdict or reversal would make, and refuses the same
  bundles and blame.
- Its search finds exactly the other bundles that would go from served to held, and from held to served.

**Proved of condemning a file's copies:**
- It goes ahead exactly when a standing condemnation blames the file and the file isn't trusted.
  Otherwise it changes nothing.
- Its search finds exactly the bundles that have the file, have no verdict and aren't the caller's (11).
  It condemns 200 of them, or all if there are fewer, and counts the rest.
- Each of those was held and has the file (11), and gets the caller's verdict, with that reason and a
  blame of just that file. No other decision changes, and no file starts or stops being covered or blamed.

**Only checked at run time:**
- That a new bundle's files are stored, before each change is saved.
- That `had` is a count that a standing condemnation saved for that file, on every lookup (3).

**Only tested:**
- That `had` is the *lowest* of the saved counts, since the store's index hides its order from proofs. So
  where a file's condemnations have different counts, the exact weight before and after a reversal
  is only tested. So is the rule that condemning never lowers a weight and clearing never raises it (5),
  and that blame leaves its bundle's other files weighing just what they would without that verdict (2).
- That the upgrade reaches every old verdict before a request is served, which the proofs of the
  counts and of rule 4 assume. The tests open data that the earlier release wrote.
- That serving an ad doesn't visit the judged bundles that share its files, or blame them.
- That staff means reviewers and admins, and that every path that's accepted can be downloaded.
- That a page of `/review/bundles` fits in a request's CPU time, among a thousand large bundles.
  The queue has no such bound, and takes longer the more bundles have a condemned file. Nor has a
  `file`'s list of cleared or condemned bundles, which may pass over all the others that have it.
- That a preview answers when 10,000 bundles share a file. It runs the queue's search twice, so it
  slows as the queue does.
- A preview's `status`, counts, order and scores, and that its refusals have the verdict's codes (10).
- That condemning copies takes the oldest first, changes no score, and starts or stops no ad (12), and
  that one call's verdicts are saved together or not at all (13).
- That one call can condemn 200 bundles of 200 files. It visits every bundle that has the file, so it
  takes longer the more there are, and other writes wait for it.
- The lists' order, pages and filters, and a report's counts, `blame` and `sources`. A plain model is
  compared with the reviewers' and `/ads` routes on generated histories, with up to 12 advertisers.
- That no route's reply gives away another advertiser's held bundle, or how strong the evidence is.
  An advertiser does see each status, so uploading a file alone shows whether it's enough for a hold.
- That uploads keep to their share of the open files, and leave downloads and verdicts running (16). A
  script tries the built server with a limit of 1,024.
- That files come back byte for byte and identical ones are stored once (7), and what survives races,
  crashes, power losses and a failing or full disk. Generated histories damage the stored copies between
  uploads.
