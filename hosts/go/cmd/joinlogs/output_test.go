package main

import (
	"fmt"
	"os"
	"path/filepath"
	"slices"
	"strings"
	"testing"
	"time"
)

func TestTheOutputIsRefusedAsAnInput(t *testing.T) {
	t.Chdir(t.TempDir())
	appendTo(t, "api.log", "INFO one\nINFO two\nINFO three\n")
	status, stderr := startInto(t, "joined.log", os.O_TRUNC, "api.log")()
	events := textOf(t, "joined.log")
	if status != 0 || strings.Count(events, "\n") != 3 {
		t.Fatalf("the first run printed %q and %q, with status %d", events, stderr, status)
	}

	expectRefused := func(mode int, left string, args ...string) {
		t.Helper()
		status, stderr := startInto(t, "joined.log", mode, args...)()
		if text := textOf(t, "joined.log"); status != 1 || text != left || !strings.Contains(stderr, args[len(args)-1]) {
			t.Fatalf("%q left %d bytes and printed %q, with status %d", args, len(text), stderr, status)
		}
	}
	check(t, os.Symlink("joined.log", "link.log"))
	expectRefused(os.O_APPEND, events, "api.log", "joined.log")
	expectRefused(os.O_TRUNC, "", "api.log", "joined.log")
	expectRefused(os.O_TRUNC, "", "-follow", "api.log", "joined.log")
	expectRefused(os.O_TRUNC, "", "api.log", "link.log")
}

// Each of these makes a path name a file, or else returns another path that does.
var aliases = map[string]func(t *testing.T, file, path string) string{
	"its own path": func(t *testing.T, file, path string) string { return file },
	"another spelling": func(t *testing.T, file, path string) string {
		return filepath.Dir(file) + "/./" + filepath.Base(file)
	},
	"the standard output": func(t *testing.T, file, path string) string { return "/dev/stdout" },
	"a hard link": func(t *testing.T, file, path string) string {
		check(t, os.Link(file, path))
		return path
	},
	"a link to a link": func(t *testing.T, file, path string) string {
		check(t, os.Symlink(file, path+".1"))
		check(t, os.Symlink(path+".1", path))
		return path
	},
	"a link to its folder": func(t *testing.T, file, path string) string {
		check(t, os.Symlink(filepath.Dir(file), path))
		return filepath.Join(path, filepath.Base(file))
	},
}

func TestTheOutputIsNeverReadUnderAnyName(t *testing.T) {
	for name, alias := range aliases {
		for _, follow := range []string{"-follow=true", "-follow=false"} {
			for place := range 3 {
				t.Run(fmt.Sprint(name, " ", follow, " ", place), func(t *testing.T) {
					t.Parallel()
					const earlier = "INFO one\nINFO two\n"
					output := newLog(t, earlier)
					path := alias(t, output, filepath.Join(t.TempDir(), "alias"))
					paths := slices.Insert([]string{newLog(t, earlier), newLog(t, earlier)}, place, path)

					status, stderr := startInto(t, output, os.O_APPEND, append([]string{follow}, paths...)...)()
					if text := textOf(t, output); status != 1 || text != earlier || !strings.Contains(stderr, path) {
						t.Fatalf("it left %d bytes and printed %q, with status %d", len(text), stderr, status)
					}
				})
			}
		}

		t.Run(name+" after a rotation", func(t *testing.T) {
			t.Parallel()
			output, path := newLog(t, ""), newLog(t, "INFO one\n")
			wait := startInto(t, output, os.O_APPEND, "-follow", "-quiet=10ms", path)
			for deadline := time.Now().Add(patience); textOf(t, output) == "" && time.Now().Before(deadline); {
				time.Sleep(time.Millisecond)
			}

			appendTo(t, path, "half")
			check(t, os.Symlink(alias(t, output, path+".alias"), path+".new"))
			check(t, os.Rename(path+".new", path))
			want := fmt.Sprintf(`{"source":%[1]q,"id":1,"piece":1,"ending":"quiet","text":"INFO one\n"}
{"source":%[1]q,"id":2,"piece":1,"ending":"closed","text":"half"}
`, path)
			status, stderr := wait()
			if text := textOf(t, output); status != 1 || text != want || !strings.Contains(stderr, path) {
				t.Fatalf("it left %.400q and printed %q, with status %d", text, stderr, status)
			}
		})
	}
}

// This device stands for a terminal, which doesn't give back what's written to it either.
func TestADeviceMayBeBothInputAndOutput(t *testing.T) {
	t.Parallel()
	for _, follow := range []string{"-follow=true", "-follow=false"} {
		if status, stderr := startInto(t, os.DevNull, 0, follow, os.DevNull)(); status != 0 {
			t.Errorf("%s printed %q, with status %d", follow, stderr, status)
		}
	}
}
