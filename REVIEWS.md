# Reviews

## 8 January 2027, of 6f90492

I drove the built site in Chromium, with odd emails, dates, quotation and ditto marks, a sheet pasted
twice, a file cut short, each download opened again, two tabs, reloads, full storage and 5,000 rows.
About 680 random sessions, with 1,600 imports, mixed zeros, lookalikes, repairs, ticks and Undo. In
those nothing panicked, the piles added up, every manager existed, no lookalike was made, and a second
import changed nothing.

A slash separates lines. Each case starts from the sample directory and matches by ID, unless it says
otherwise.

### Bugs, worst first

**1. The header checkbox destroys leavers.csv and Undo.**
- Input: `ID,Name` / `E-118,Callum Reid`, with "Everyone". Tick Theo (E-116) and import. Go to Paste,
  untick "The first line names the columns", and tick it again.
- Right: Take away still offers leavers.csv and Undo. README.md says that they last until the pasted
  text changes, and it hasn't.
- Seen: nothing is asked, and Take away is shut. After Finish it has no leavers.csv, and Undo leaves 17
  people. Theo's details are nowhere in the browser's storage, so he can't be brought back.

**2. Renumbering 5,000 people freezes the page for over a minute at each step.**
- Input: empty the directory, and import `sheet(1)`. Then paste `sheet(0)`, and match by email. It's a
  list in teams of five, each after its manager, in which every ID has moved down by one.

      def sheet(shift):
          boss = lambda n: "" if n == 1 else (n // 5 * 5 if n > 5 and n % 5 else 1) + shift
          rows = [f"{n + shift},Person {n},p{n}@x.org,{boss(n)}" for n in range(1, 5001)]
          return "\n".join(["ID,Name,Email,Manager"] + rows)

- Right: 5,000 updates in about a second, as README.md says of that size. With managers given by name,
  a renumbering like this takes 0.6 s.
- Seen, with one bad row added to repair: the answer is right, but choosing Email, taking a suggestion,
  Retry and a reload each took 70 to 100 s. In teams of ten it's 35 s, and 5 s for 2,000 rows. Mending
  5,000 names that had slipped by a row, with managers given by name, took 23 s.

**3. A leading apostrophe is dropped from ordinary cells.**
- Input: `ID,Name,Team` / `E-201,Al,'24 intake`. Or `'90s Buyer` as a job title.
- Right: the department is `'24 intake`. README.md has a `'` dropped only where it guards a number in
  rejects.csv. It and the ticket both say that rejects.csv has the cells as she pasted them.
- Seen: `24 intake` is stored, with no warning. If the row is rejected, rejects.csv has lost the `'`
  too, even in a column that isn't imported. If the directory already has `'24 intake`, from a repair,
  the row is an update that takes it away.

**4. A new sheet can start as "Everyone", with blanks erasing.**
- Input: paste `ID,Name` / `E-118,Callum Reid`, and choose "Everyone" and "Erase". Paste `ID,Title` /
  `E-101,X` over it, and look at Match. Then paste `ID,Name` / `E-101,X` over that.
- Right: "Some of the staff", as README.md says of a sheet with other headers than the last.
- Seen: the second sheet starts so, but the third has the first one's "Everyone" and "Erase".

**5. Deleting an unused column's name loses a repair.**
- Input: `ID,Name,Email,Notes` / `E-201,Ann,bad`. Repair the email and retry. Then delete `,Notes` from
  the header.
- Right: still 1 addition. README.md has a repair lapse only if its row's own text is edited, or a cell
  that it dropped gains a column.
- Seen: the row is rejected again, with `bad` as its email.

**6. A repeated row's new ID can be stored with the later row's zeros.**
- Input: with the ticket's four people, and matching by email, `Email,ID,Manager` /
  `bo@x.org,0050,cy@x.org` / `cy@x.org,315,ann@x.org` / `bo@x.org,50,cy@x.org`.
- Right: Bo is 0050, since README.md says that the first row's spelling is stored.
- Seen: Bo's ID changes to 50. Row 2 is "unchanged", and row 4 is the update, marked "Repeats row 2".

**7. As a manager, É-1 is é-1.**
- Input: `ID,Name,Manager` / `é-1,Ann,` / `2,Bo,É-1`.
- Right: "Manager not found", since README.md says that É-1 isn't é-1.
- Seen: Bo goes in under Ann. With `É-1,Cy,` in the sheet too, Bo is under "Which manager?", though his
  cell is exactly Cy's ID.

### For the owner to decide

Each of these may be meant, and README.md names several, but each could hurt.

- **"Tick all" can remove the original and keep the copy.** If the directory has Bo Diaz as both 00042
  and 42, as your trial may have left it, an "Everyone" list with `42,Bo Diaz` leaves 00042 missing and
  unmarked. "Tick all" ticks him, which would put him in leavers.csv, for closing accounts.
- **Two real people who are lookalikes get each other's changes.** With Ann as 007 and Bo as 7, Ann's
  stripped row `7,Chief` updates Bo. If Bo is ticked to leave, a row whose manager is 7 goes under Ann.
- **"Tick all" can remove someone who's in the sheet.** By email, `tomasz.w@alder.example,Tomasz Wojcik`
  doesn't mark Tomasz Wójcik, so he's ticked.
- **A leaver's ID finds whoever used to have it.** Bo was 00042, and now Cy is. If Cy is ticked, a row
  whose manager is 42 goes under Bo, and not under "Manager is leaving". README.md says so only of names.
- **A rejected new manager's reports can go in under someone else.** By email, `Email,ID,Name,Manager` /
  `zed@x.org,E-114,Zed New,E-101` / `bo@x.org,E-202,Bo Diaz,E-114` rejects Zed, and adds Bo under Omar
  Haddad. So too for a second Maya Chen whose email is taken: her reports go under the listed Maya.
- **A header that's pasted twice becomes a person.** `ID,Name,Title` / `E-201,Ann Roe,Cook` /
  `ID,Name,Title` / `E-202,Bo Diaz,Chef` adds someone called Name, and "Every row goes through".
- **A stand-in ID becomes a manager.** If one row's ID is `N/A` or `-`, each row with that in its Manager
  column goes under that person.
- **Mending a typo in a header resets every choice on Match,** and Review can be opened without seeing
  that. A Title column of Mr and Ms, which she had left out, then replaces the job titles.
- **A reused ID isn't marked if the names share a word.** `E-114,Omar Khan` replaces Omar Haddad.
- **One suggestion can fill the browser's storage.** On 5,000 rows of 12 columns (0.9 MB) that each end
  in a comma, "Drop the last cell" and Retry can't be saved. With 18 columns the import can't be either.
  The page does say so.
- **A long list of rejects is slow.** With 5,000 people, and 200 rejects shown under "Manager not
  found", one repair takes 9 s.
