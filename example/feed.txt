A1 3 web
A2 4 db
A3 1 web
A4 1 db
A5 0
A6 0
end

A1 0
A2 4 db
A3 1 web
A4 1 db
A5 3 web
A6 0
end
