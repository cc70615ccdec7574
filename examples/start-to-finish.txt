nodes taipei tainan
contributor importer at tainan
contributor hao at tainan
moderator lin at taipei

# The import's second edit is wrong, and hao writes a note that relies on it.
set importer park toilets 4
set importer park toilets 400
set hao park note bring your own paper
settle

# Lin distrusts every edit of the importer's after the first, and looks at the result.
distrust lin importer after 1
show taipei

# The import has been mended, so lin ends the notice at the last bad edit.
narrow lin importer after 1 through 2

# Lin has checked hao's note, and approves it.
approve lin hao#1
settle

# The importer's next edit is trusted again.
set importer park toilets 6
