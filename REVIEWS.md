# Reviews

Bugs 1, 8, 10 and 11 have since been fixed, and so has the reject that went in askew after a
spreadsheet. The owner has decided that the rest stand, and README.md gives their limits.

## 8 January 2027, of 6f90492

I drove the built site in Chromium, with odd emails, dates, quotation and ditto marks, a sheet pasted
twice, a file cut short, each download opened again, two tabs, reloads, full storage and 5,000 rows.
About 680 random sessions, with 1,600 imports, mixed zeros, lookalikes, repairs, ticks and Undo. In
those nothing panicked, the piles added up, every manager existed, no lookalike was made, and a second
import changed nothing.

A slash separates lines. Each case starts from the sample directory and matches by ID, unless it says
otherwise.

### Bugs, worst first

**1. The header checkbox destroys leavers.csv and Undo.**
- Input: `ID,Name` / `E-118,Callum Reid`, with "Everyone". Tick Theo (E-116) and import. Go to Paste,
  untick "The first line names the columns", and tick it again.
- Right: Take away still offers leavers.csv and Undo. README.md says that they last until the pasted
  text changes, and it hasn't.
- Seen: nothing is asked, and Take away is shut. After Finish it has no leavers.csv, and Undo leaves 17
  people. Theo's details are nowhere in the browser's storage, so he can't be brought back.

**2. Renumbering 5,000 people freezes the page for over a minute at each step.**
- Input: empty the directory, and import `sheet(1)`. Then paste `sheet(0)`, and match by email. It's a
  list in teams of five, each after its manager, in which every ID has moved down by one.

      def sheet(shift):
          boss = lambda n: "" if n == 1 else (n // 5 * 5 if n > 5 and n % 5 else 1) + shift
          rows = [f"{n + shift},Person {n},p{n}@x.org,{boss(n)}" for n in range(1, 5001)]
          return "\n".join(["ID,Name,Email,Manager"] + rows)

- Right: 5,000 updates in about a second, as README.md says of that size. With managers given by name,
  a renumbering like this takes 0.6 s.
- Seen, with one bad row added to repair: the answer is right, but choosing Email, taking a suggestion,
  Retry and a reload each took 70 to 100 s. In teams of ten it's 35 s, and 5 s for 2,000 rows. Mending
  5,000 names that had slipped by a row, with managers given by name, took 23 s.

**3. A leading apostrophe is dropped from ordinary cells.**
- Input: `ID,Name,Team` / `E-201,Al,'24 intake`. Or `'90s Buyer` as a job title.
- Right: the department is `'24 intake`. README.md has a `'` dropped only where it guards a number in
  rejects.csv. It and the ticket both say that rejects.csv has the cells as she pasted them.
- Seen: `24 intake` is stored, with no warning. If the row is rejected, rejects.csv has lost the `'`
  too, even in a column that isn't imported. If the directory already has `'24 intake`, from a repair,
  the row is an update that takes it away.

**4. A new sheet can start as "Everyone", with blanks erasing.**
- Input: paste `ID,Name` / `E-118,Callum Reid`, and choose "Everyone" and "Erase". Paste `ID,Title` /
  `E-101,X` over it, and look at Match. Then paste `ID,Name` / `E-101,X` over that.
- Right: "Some of the staff", as README.md says of a sheet with other headers than the last.
- Seen: the second sheet starts so, but the third has the first one's "Everyone" and "Erase".

**5. Deleting an unused column's name loses a repair.**
- Input: `ID,Name,Email,Notes` / `E-201,Ann,bad`. Repair the email and retry. Then delete `,Notes` from
  the header.
- Right: still 1 addition. README.md has a repair lapse only if its row's own text is edited, or a cell
  that it dropped gains a column.
- Seen: the row is rejected again, with `bad` as its email.

**6. A repeated row's new ID can be stored with the later row's zeros.**
- Input: with the ticket's four people, and matching by email, `Email,ID,Manager` /
  `bo@x.org,0050,cy@x.org` / `cy@x.org,315,ann@x.org` / `bo@x.org,50,cy@x.org`.
- Right: Bo is 0050, since README.md says that the first row's spelling is stored.
- Seen: Bo's ID changes to 50. Row 2 is "unchanged", and row 4 is the update, marked "Repeats row 2".

**7. As a manager, É-1 is é-1.**
- Input: `ID,Name,Manager` / `é-1,Ann,` / `2,Bo,É-1`.
- Right: "Manager not found", since README.md says that É-1 isn't é-1.
- Seen: Bo goes in under Ann. With `É-1,Cy,` in the sheet too, Bo is under "Which manager?", though his
  cell is exactly Cy's ID.

### For the owner to decide

Each of these may be meant, and README.md names several, but each could hurt.

- **"Tick all" can remove the original and keep the copy.** If the directory has Bo Diaz as both 00042
  and 42, as your trial may have left it, an "Everyone" list with `42,Bo Diaz` leaves 00042 missing and
  unmarked. "Tick all" ticks him, which would put him in leavers.csv, for closing accounts.
- **Two real people who are lookalikes get each other's changes.** With Ann as 007 and Bo as 7, Ann's
  stripped row `7,Chief` updates Bo. If Bo is ticked to leave, a row whose manager is 7 goes under Ann.
- **"Tick all" can remove someone who's in the sheet.** By email, `tomasz.w@alder.example,Tomasz Wojcik`
  doesn't mark Tomasz Wójcik, so he's ticked.
- **A leaver's ID finds whoever used to have it.** Bo was 00042, and now Cy is. If Cy is ticked, a row
  whose manager is 42 goes under Bo, and not under "Manager is leaving". README.md says so only of names.
- **A rejected new manager's reports can go in under someone else.** By email, `Email,ID,Name,Manager` /
  `zed@x.org,E-114,Zed New,E-101` / `bo@x.org,E-202,Bo Diaz,E-114` rejects Zed, and adds Bo under Omar
  Haddad. So too for a second Maya Chen whose email is taken: her reports go under the listed Maya.
- **A header that's pasted twice becomes a person.** `ID,Name,Title` / `E-201,Ann Roe,Cook` /
  `ID,Name,Title` / `E-202,Bo Diaz,Chef` adds someone called Name, and "Every row goes through".
- **A stand-in ID becomes a manager.** If one row's ID is `N/A` or `-`, each row with that in its Manager
  column goes under that person.
- **Mending a typo in a header resets every choice on Match,** and Review can be opened without seeing
  that. A Title column of Mr and Ms, which she had left out, then replaces the job titles.
- **A reused ID isn't marked if the names share a word.** `E-114,Omar Khan` replaces Omar Haddad.
- **One suggestion can fill the browser's storage.** On 5,000 rows of 12 columns (0.9 MB) that each end
  in a comma, "Drop the last cell" and Retry can't be saved. With 18 columns the import can't be either.
  The page does say so.
- **A long list of rejects is slow.** With 5,000 people, and 200 rejects shown under "Manager not
  found", one repair takes 9 s.

## 8 January 2027, a second review, of 2a6d9e0

The code is as it was, so the seven bugs above stand. I drove the built site in Chromium, and looked
where that review didn't: 500 generated sheets of valid CSV against Python's reader, odd encodings and
line ends, a reload after a failed save, repairs that outlive their sheet, rows that are told apart, real
clicks and keys, and odd shapes of 5,000 rows. In 67 random sessions, with 8,000 actions in two tabs that
included edits to the text and the mapping, nothing panicked and every sum was right. Cells full of `=`,
`+`, quotation marks and separators came back the same from directory.csv and rejects.csv, and a double
click never imported by accident. Of the 500 sheets, 31 weren't read as Python reads them. I looked at 13:
one was refused, and in the rest a cell's opening quotation mark was taken for a ditto mark, as in bug 8.

Cases are written as above, and `\n` is a line break inside a cell.

### Bugs, worst first

**8. A valid CSV row is split in two, which adds someone who doesn't exist and erases real values.**
- Input: `ID,Name,Address,Title,Manager` / `E-114,Omar Haddad,"\n12 High St, Bristol,",Accountant,E-105`,
  with "Erase", pasted or opened as a file. The address starts with a line break and ends with a comma.
  So too if one cell starts with a line break, and a later one ends with a comma.
- Right: 1 unchanged row, which Paste lists as running over several lines. README.md says that it lists
  each such row, and it does if the address has no final comma. Neither line is a full one.
- Seen: "2 rows", nothing to confirm, and "Every row goes through". Omar's job title and manager are
  erased, and an accountant called Bristol is added, with the ID `12 High St`.

**9. After a failed save and a reload, leavers.csv lists someone who hasn't left.**
- Input: paste the sheet below, choose "Everyone", tick Theo (E-116) and import. The page says that it
  couldn't save the directory (15,000 rows still fit). Reload, tick nobody, and import again.

      rows = [f"P-{n},Person {n},person.{n}@alder.example,Senior Joiner,Workshop,Bristol,14 Mar 2020,E-101"
              for n in range(18000)]
      "\n".join(["ID,Name,Email,Job title,Department,Location,Start date,Manager"] + rows)

- Right: no leavers. The reload brought back all 18 people, and the import that she then made kept Theo.
- Seen: "1 person has left", and Theo is in both directory.csv and leavers.csv, which is "for closing
  their accounts". There are two passes of 18,000 additions each. If she does tick him again, he's in
  leavers.csv twice. Straight after the reload nothing says that the import was lost, and Directory marks
  Callum Reid, who was there all along, as "New" (both seen with 20,000 rows).

**10. Clear and "Open a file" discard her repairs without asking, if the text can't be read just then.**
- Input: `ID,Name,Email` / `E-201,Ann,bad`. Repair the email and retry. On Paste, add the line
  `E-202,"Bo`, which is refused for its quotation mark. Then press Clear, or open the first two lines
  again as a file. Emptying the box by hand before she opens the file does the same.
- Right: "Discard your repairs?". README.md says that both ask about repairs that haven't gone in, and
  these are still alive: if she deletes the new line instead, Ann is an addition.
- Seen: nothing is asked, and every repair is gone. Ann is rejected again.

**11. A suggestion makes one "different person" a copy of the other.**
- Input: `Email,Name` / `sam at x.org,Sam Fox` / `sam at x.org,Sam Fox`, matching by email. Press "These
  are different people", take "Use sam@x.org" in row 2 and then in row 3, and retry. So too with
  "It's Omar Haddad (E-114)", in `ID,Name,Title` / `,Omar Haddad,Cook` / `,Omar Haddad,Cook`.
- Right: row 3 isn't offered the key that row 2 has taken. README.md says that from then on "no
  suggestion makes one a copy of another".
- Seen: 1 addition and 1 unchanged, marked "Repeats row 2", and "Every row goes through". The second
  person is in neither the directory nor rejects.csv.

**Bug 1 has a second way in.** After its import, select all the text on Paste and paste the very same
text over it. leavers.csv, Undo and Theo's details are gone, though the text hasn't changed.

### For the owner to decide

- **An old repair can overrule a later sheet.** In `ID,Name,Title` / `E-112,Daniel Okafor,Key Account
  Manager` / `E-112,Daniel Okafor,Account Director`, keep row 2's version and import. Later, paste a sheet
  with just the Account Director row over it. Even under other headers, which make it a new sheet, he
  stays Key Account Manager, and "The directory already says all of this". The only sign is a "Repaired"
  badge on the row.
- **A row with too many cells goes in askew once its file has been through a spreadsheet.** `ID,Name,Title,
  Team,Office` / `E-117,Nadia Petrova,Buyer, Timber,Operations,Bristol` is rejected. Its rejects.csv has no
  header over the extra cell. Pasted back with a blank one, as cells from a spreadsheet would be, "Every
  row goes through", and her department is Timber and her location Operations. I padded the header by
  script, having no spreadsheet here.
- **"Tick all" ignores the search.** With 17 missing, a search for Workshop shows 3, and it ticks all 17.
- **Ticking a leaver hands their new reports to a namesake.** `E-201,Zed,Sam Lee` is under "Which
  manager?". Once Sam Lee (E-106) is ticked, Zed goes in under the other Sam Lee, with no mark.
- **A sheet with no header and no emails loses its first person.** `E-114,Omar Haddad,Cook` /
  `E-115,Grace Mbeki,Chef` is "1 row". With "Everyone", Omar is then missing and unmarked.
- **A cell that starts with a line break can become a person,** even without bug 8, since the ditto rule
  wins over valid CSV. `ID,Name,Address` / `E-201,Ann Roe,"\n12 High St, Clifton, Bristol"` adds Clifton,
  with nothing to confirm. A footer such as `Total,1,` is added as a person too.
- **An ID that only looks the same adds the person again.** That's E-114 with a non-breaking hyphen, or
  E-115 with a zero-width space inside. The only mark is "Shares a name". `="00042"`, which some exports
  write to keep the zeros, is stored just so.
- **"Keep row 2's version" can drop a person.** It's offered for `E-201,Daniel Li,daniel.li@x.org` /
  `E-201,Daniela Li,daniela.li@x.org`, and Daniela then counts as unchanged.
- **directory.csv has apostrophes that README.md doesn't mention.** A job title of `-` is written `'-`,
  and an ID of `@ann` as `'@ann`. That stops formulas, and this page drops them, but another program won't.
- **Some ordinary cells are refused or misread.** `josé@x.org` and `ann@münchen.de` aren't emails. A date
  written year first, `27/01/08`, is 27 January 2008 without a question. `Employee #`, in a sheet with no
  name column, is guessed to be the name.
- **A file that's padded to Excel's 16,384 columns** takes over 20 s to open Match, with 20 rows or 100.
