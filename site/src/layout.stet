// Where the picture is in the window.
