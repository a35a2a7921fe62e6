package main

import (
	"bufio"
	"context"
	"encoding/json"
	"errors"
	"fmt"
	"io"
	"maps"
	"math/rand/v2"
	"os"
	"os/exec"
	"path/filepath"
	"slices"
	"strings"
	"sync"
	"syscall"
	"testing"
	"time"

	"joiner"
)

func appendTo(t *testing.T, path, text string) {
	t.Helper()
	file, err := os.OpenFile(path, os.O_APPEND|os.O_CREATE|os.O_WRONLY, 0o600)
	if err != nil {
		t.Fatal(err)
	}
	defer file.Close()
	if _, err := file.WriteString(text); err != nil {
		t.Fatal(err)
	}
}

func TestFilesAreReadToTheirEnds(t *testing.T) {
	t.Chdir(t.TempDir())
	appendTo(t, "a", "failed\n\tat one\n\tat two\n")
	appendTo(t, "b", "no newline")

	var output strings.Builder
	if err := run(t.Context(), config{paths: []string{"a", "b"}, options: joiner.Options{SizeLimit: 16}}, &output); err != nil {
		t.Fatal(err)
	}
	want := `{"source":"a","id":1,"piece":1,"ending":"size_limit","text":"failed\n\tat one\n"}
{"source":"a","id":1,"piece":2,"ending":"closed","text":"\tat two\n"}
{"source":"b","id":2,"piece":1,"ending":"closed","text":"no newline"}
`
	if output.String() != want {
		t.Fatalf("got\n%s", &output)
	}
}

func TestTheSampleLogs(t *testing.T) {
	t.Chdir("../..")
	const api, worker = "testdata/api.log", "testdata/worker.log"
	lines := func(path string, first, last int) string {
		return strings.Join(strings.SplitAfter(textOf(t, path), "\n")[first-1:last], "")
	}

	s, _ := startCommand(t, os.Interrupt, api, worker)
	s.expect(api, 1, joiner.NextEntry, lines(api, 1, 1))
	s.expect(api, 2, joiner.NextEntry, lines(api, 2, 2))
	s.expect(api, 3, joiner.NextEntry, lines(api, 3, 7))
	s.expect(worker, 5, joiner.NextEntry, lines(worker, 1, 1))
	s.expect(api, 4, joiner.Closed, lines(api, 8, 10))
	s.expect(worker, 6, joiner.NextEntry, lines(worker, 2, 10))
	s.expect(worker, 7, joiner.Closed, lines(worker, 11, 11))
	s.expectEnd()
}

func TestWhatTheCommandPrintsAndItsStatus(t *testing.T) {
	t.Chdir(t.TempDir())
	appendTo(t, "empty.log", "")
	appendTo(t, "l1.log", "caf\xe9 <b> & co\r\n")
	for _, want := range []struct {
		args, stdout, firstError string
		status                   int
	}{
		{args: "", firstError: "usage: joinlogs [flags] FILE...", status: 2},
		{args: "-size-limit -1 l1.log", firstError: "joinlogs: joiner: an option is negative", status: 1},
		{args: "-quiet -1s l1.log", firstError: "joinlogs: joiner: an option is negative", status: 1},
		{args: "empty.log"},
		{args: "l1.log", stdout: `{"source":"l1.log","id":1,"piece":1,"ending":"closed","text":"caf\ufffd <b> & co\r\n"}` + "\n"},
	} {
		status, stderr := startInto(t, "output", os.O_TRUNC, strings.Fields(want.args)...)()
		firstError, _, _ := strings.Cut(stderr, "\n")
		if stdout := textOf(t, "output"); status != want.status || stdout != want.stdout || firstError != want.firstError {
			t.Errorf("%q printed %q and %q, with status %d", want.args, stdout, stderr, status)
		}
	}
}

func TestFollowing(t *testing.T) {
	t.Chdir(t.TempDir())
	appendTo(t, "a", "failed\n")
	s := startFollowing(t, time.Millisecond, "a")
	s.expectLine(`{"source":"a","id":1,"piece":1,"ending":"quiet","text":"failed\n"}`)
	appendTo(t, "a", "Caused by: late\nhalf")
	s.expectLine(`{"source":"a","id":2,"piece":1,"ending":"quiet","continues":1,"text":"Caused by: late\n"}`)
	s.interrupt()
	s.expectLine(`{"source":"a","id":3,"piece":1,"ending":"closed","text":"half"}`)
	s.expectEnd()
}

func TestBadFilesAreReported(t *testing.T) {
	t.Chdir(t.TempDir())
	appendTo(t, "a", "kept\n")
	for second, printed := range map[string]int{"missing": 0, "a": 0, ".": 1} {
		var output strings.Builder
		err := run(t.Context(), config{paths: []string{"a", second}}, &output)
		if err == nil || strings.Count(output.String(), "kept") != printed {
			t.Errorf("%s: printed %q, with error %v", second, &output, err)
		}
	}
}

func TestASlowReaderDoesNotSplitAnError(t *testing.T) {
	t.Chdir(t.TempDir())
	const quiet = 200 * time.Millisecond

	// The first chunk that's read ends inside a message.
	want := slices.Repeat([]string{"Error: lost\nsecond line\nCaused by: gone\n"}, 2000)
	appendTo(t, "a", strings.Join(want, ""))

	s := startStalling(t, quiet, sync.OnceFunc(func() { time.Sleep(quiet) }), "a")
	s.expectTexts(map[string][]string{"a": want})
	s.interrupt()
	s.expectEnd()
}

// These files are written before they're followed, so no timing may change what comes out.
func TestStallsDoNotChangeTheEvents(t *testing.T) {
	for seed := range uint64(8) {
		t.Run(fmt.Sprint("seed ", seed), func(t *testing.T) {
			t.Parallel()
			random := rand.New(rand.NewPCG(seed, 0))
			quiet := time.Duration(10<<random.IntN(12)) * time.Microsecond

			written := map[string][]string{}
			for range 3 {
				path := filepath.Join(t.TempDir(), "log")
				for n := range 1 + random.IntN(2000) {
					message := strings.Repeat("more\n", random.IntN(20))
					frames := strings.Repeat("\tat f (a.js:1:1)\n", random.IntN(10))
					written[path] = append(written[path], fmt.Sprintf("Error: %d\n%s%sCaused by: gone\n", n, message, frames))
				}
				appendTo(t, path, strings.Join(written[path], ""))
			}

			stall := func() {
				if random.IntN(10) == 0 {
					time.Sleep(2 * quiet)
				}
			}
			s := startStalling(t, quiet, stall, slices.Sorted(maps.Keys(written))...)
			s.expectTexts(written)
			s.interrupt()
			s.expectEnd()
		})
	}
}

// A session is a run whose events are read as it prints them.
type session struct {
	t         *testing.T
	output    *bufio.Reader
	interrupt func()
}

// How long a session may take before its test fails.
const patience = 30 * time.Second

func startFollowing(t *testing.T, quiet time.Duration, paths ...string) session {
	return startStalling(t, quiet, func() {}, paths...)
}

// startStalling follows the paths too, and calls stall before each write to the output.
func startStalling(t *testing.T, quiet time.Duration, stall func(), paths ...string) session {
	ctx, interrupt := context.WithCancel(t.Context())
	reader, writer := io.Pipe()
	time.AfterFunc(patience, func() { writer.CloseWithError(os.ErrDeadlineExceeded) })
	cfg := config{paths: paths, options: joiner.Options{QuietPeriod: quiet}, follow: true}
	go func() { writer.CloseWithError(run(ctx, cfg, slowOutput{writer, stall})) }()
	return session{t, bufio.NewReader(reader), interrupt}
}

// slowOutput stands for a reader that keeps the collector waiting.
type slowOutput struct {
	io.Writer
	stall func()
}

func (o slowOutput) Write(data []byte) (int, error) {
	o.stall()
	return o.Writer.Write(data)
}

func (s session) nextLine() string {
	s.t.Helper()
	line, err := s.output.ReadString('\n')
	check(s.t, err)
	return strings.TrimSuffix(line, "\n")
}

func (s session) next() printedEvent {
	s.t.Helper()
	var event printedEvent
	check(s.t, json.Unmarshal([]byte(s.nextLine()), &event))
	return event
}

// end checks that the run has nothing more to print, and returns its error.
func (s session) end() error {
	s.t.Helper()
	rest, err := io.ReadAll(s.output)
	if len(rest) > 0 {
		s.t.Fatalf("got %.200q (%v), and not the end", rest, err)
	}
	return err
}

func (s session) expectLine(want string) {
	s.t.Helper()
	if got := s.nextLine(); got != want {
		s.t.Fatalf("got %s\nwant %s", got, want)
	}
}

// expectTexts checks that the next events have each source's texts in order, however the sources
// are interleaved.
func (s session) expectTexts(want map[string][]string) {
	s.t.Helper()
	for due := maps.Clone(want); len(due) > 0; {
		event := s.next()
		texts := due[event.Source]
		if len(texts) == 0 || event.Text != texts[0] {
			s.t.Fatalf("got %#v, where %.80q was due", event, texts[:min(len(texts), 1)])
		}
		if due[event.Source] = texts[1:]; len(texts) == 1 {
			delete(due, event.Source)
		}
	}
}

// expect checks that the next event is whole, and continues no other.
func (s session) expect(source string, id int64, ending joiner.Ending, text string) {
	s.t.Helper()
	want := printedEvent{Source: source, ID: id, Piece: 1, Ending: ending, Text: text}
	if got := s.next(); got != want {
		s.t.Fatalf("got %#v\nwant %#v", got, want)
	}
}

// expectEnd checks that the run ends well, with nothing more to print.
func (s session) expectEnd() {
	s.t.Helper()
	check(s.t, s.end())
}

func check(t *testing.T, err error) {
	t.Helper()
	if err != nil {
		t.Fatal(err)
	}
}

func newLog(t *testing.T, text string) string {
	t.Helper()
	path := filepath.Join(t.TempDir(), "log")
	appendTo(t, path, text)
	return path
}

func TestAnEmptiedFileIsReadFromItsStart(t *testing.T) {
	t.Parallel()
	path := newLog(t, "INFO one\nINFO two\n")
	s := startFollowing(t, 200*time.Millisecond, path)
	s.expect(path, 1, joiner.NextEntry, "INFO one\n")
	s.expect(path, 2, joiner.Quiet, "INFO two\n")

	check(t, os.Truncate(path, 0))
	time.Sleep(500 * time.Millisecond)
	appendTo(t, path, "ERROR lost entirely here\nINFO four\n")
	s.expect(path, 3, joiner.NextEntry, "ERROR lost entirely here\n")
	s.expect(path, 4, joiner.Quiet, "INFO four\n")
	s.interrupt()
	s.expectEnd()
}

func TestARenamedFileIsFollowedUntilAnotherTakesItsPlace(t *testing.T) {
	t.Parallel()
	path := newLog(t, "INFO one\n")
	s := startFollowing(t, 200*time.Millisecond, path)
	s.expect(path, 1, joiner.Quiet, "INFO one\n")

	check(t, os.Rename(path, path+".1"))
	appendTo(t, path+".1", "ERROR half")
	time.Sleep(500 * time.Millisecond)
	appendTo(t, path, "  indented\n")
	s.expect(path, 2, joiner.Closed, "ERROR half")
	s.expect(path, 3, joiner.Quiet, "  indented\n")
	s.interrupt()
	s.expectEnd()
}

// randomPart makes what a log is given between two rotations. Its first line would join the part
// before. It may take several reads, and may end inside a line.
func randomPart(random *rand.Rand, number int) string {
	lines := []string{"  detail", "Caused by: gone", "ERROR failed", "Error: lost", "more"}
	var part strings.Builder
	fmt.Fprintf(&part, "%s %d\n", lines[random.IntN(2)], number)
	for n := range random.IntN(1 << (2 * random.IntN(8))) {
		fmt.Fprintf(&part, "%s %d.%d\n", lines[random.IntN(len(lines))], number, n)
	}
	return part.String() + []string{"", "half"}[random.IntN(2)]
}

// expectPart checks that the next events, end to end, are just this text, and that none continues an
// event whose id is floor or less. It returns the last id, or floor if there's no text.
func (s session) expectPart(source, text string, floor int64) int64 {
	s.t.Helper()
	id := floor
	for text != "" {
		event := s.next()
		rest, found := strings.CutPrefix(text, event.Text)
		if !found || event.Source != source || event.ID <= id || (event.Continues != 0 && event.Continues <= floor) {
			s.t.Fatalf("got %#v, where %.80q was due", event, text)
		}
		text, id = rest, event.ID
	}
	return id
}

func TestRotationsLoseNothingAndMixNothing(t *testing.T) {
	// Each of these leaves the path naming another file, which has the text.
	replacements := []func(t *testing.T, path, text string){
		func(t *testing.T, path, text string) { check(t, os.Rename(newLog(t, text), path)) },
		func(t *testing.T, path, text string) {
			check(t, os.Rename(path, path+".1"))
			appendTo(t, path, text)
		},
		func(t *testing.T, path, text string) {
			check(t, os.Remove(path))
			check(t, os.Symlink(newLog(t, text), path))
		},
		func(t *testing.T, path, text string) {
			check(t, os.RemoveAll(filepath.Dir(path)))
			time.Sleep(2 * pollInterval)
			check(t, os.Mkdir(filepath.Dir(path), 0o700))
			appendTo(t, path, text)
		},
	}

	for seed := range uint64(8) {
		t.Run(fmt.Sprint("seed ", seed), func(t *testing.T) {
			t.Parallel()
			random := rand.New(rand.NewPCG(seed, 0))
			part, floor := randomPart(random, 0), int64(0)
			path := newLog(t, part)
			s := startFollowing(t, 10*time.Millisecond, path)

			for number := 1; number <= 10; number++ {
				finished := strings.LastIndex(part, "\n") + 1
				id := s.expectPart(path, part[:finished], floor)
				rest, next := part[finished:], randomPart(random, number)

				if len(next) < len(part) && random.IntN(3) > 0 {
					check(t, os.WriteFile(path, []byte(next), 0o600))
				} else {
					unread := randomPart(random, -number)
					appendTo(t, path, unread)
					rest += unread
					replacements[random.IntN(len(replacements))](t, path, next)
				}
				part, floor = next, max(id, s.expectPart(path, rest, floor))
			}

			appendTo(t, path, "\n")
			s.expectPart(path, part+"\n", floor)
			s.interrupt()
			s.expectEnd()
		})
	}
}

func TestFilesThatComeWhileAnOldOneIsBeingReadTakeTheirTurns(t *testing.T) {
	t.Parallel()
	chunk := "INFO " + strings.Repeat("x", 64<<10) + "\n"
	path := newLog(t, strings.Repeat(chunk, 16))
	s := startFollowing(t, 10*time.Millisecond, path)

	// The collector can only read on as fast as its events are taken.
	for _, text := range []string{"  second\n", "  third\n"} {
		s.expectPart(path, strings.Repeat(chunk, 5), 0)
		check(t, os.Rename(newLog(t, text), path))
	}
	s.expectPart(path, strings.Repeat(chunk, 6), 0)
	s.expect(path, 17, joiner.Closed, "  second\n")
	s.expect(path, 18, joiner.Quiet, "  third\n")
}

func TestAReplacementThatCannotBeReadIsReported(t *testing.T) {
	t.Parallel()
	for target, want := range map[string]error{".": syscall.EISDIR, "log": syscall.ELOOP} {
		path := newLog(t, "INFO one\n")
		s := startFollowing(t, 10*time.Millisecond, path)
		s.expect(path, 1, joiner.Quiet, "INFO one\n")

		appendTo(t, path, "half")
		check(t, os.Remove(path))
		check(t, os.Symlink(target, path))
		s.expect(path, 2, joiner.Closed, "half")
		if err := s.end(); !errors.Is(err, want) {
			t.Errorf("a link to %s ended the run with %v", target, err)
		}
	}
}

func TestAFileWithNoSizeIsReadOnce(t *testing.T) {
	t.Parallel()
	const path = "/proc/version"
	text, err := os.ReadFile(path)
	if err != nil {
		t.Skip(err)
	}
	s := startFollowing(t, 10*time.Millisecond, path)
	s.expect(path, 1, joiner.Quiet, string(text))
	s.interrupt()
	s.expectEnd()
}

// The tests of signals run this program as joinlogs.
func TestMain(m *testing.M) {
	if os.Getenv("RUN_AS_JOINLOGS") != "" {
		main()
		return
	}
	m.Run()
}

func newCommand(t *testing.T, ctx context.Context, args ...string) *exec.Cmd {
	t.Helper()
	program, err := os.Executable()
	check(t, err)
	command := exec.CommandContext(ctx, program, args...)
	command.Env = append(os.Environ(), "RUN_AS_JOINLOGS=1", "GORACE=atexit_sleep_ms=0")
	return command
}

// startCommand returns the pipe to the command's standard input too. Its session is interrupted by
// the signal, and ends well if the exit status is 0.
func startCommand(t *testing.T, signal os.Signal, args ...string) (session, io.WriteCloser) {
	t.Helper()
	ctx, kill := context.WithTimeout(t.Context(), patience)
	t.Cleanup(kill)
	reader, writer := io.Pipe()
	command := newCommand(t, ctx, args...)
	command.Stdout, command.Stderr = writer, os.Stderr
	stdin, err := command.StdinPipe()
	check(t, err)
	check(t, command.Start())
	go func() { writer.CloseWithError(command.Wait()) }()
	return session{t, bufio.NewReader(reader), func() { check(t, command.Process.Signal(signal)) }}, stdin
}

func write(t *testing.T, pipe io.Writer, text string) {
	t.Helper()
	_, err := io.WriteString(pipe, text)
	check(t, err)
}

func TestASilentPipeHoldsNothingUp(t *testing.T) {
	t.Parallel()
	path := newLog(t, "")
	s, pipe := startCommand(t, os.Interrupt, "-follow", "-quiet=200ms", "/dev/stdin", path)
	write(t, pipe, "ERROR one\n")
	s.expect("/dev/stdin", 1, joiner.Quiet, "ERROR one\n")
	appendTo(t, path, "INFO two\n")
	s.expect(path, 2, joiner.Quiet, "INFO two\n")

	write(t, pipe, "half")
	time.Sleep(500 * time.Millisecond)
	s.interrupt()
	s.expect("/dev/stdin", 3, joiner.Closed, "half")
	s.expectEnd()
}

func newNamedPipe(t *testing.T) string {
	t.Helper()
	path := filepath.Join(t.TempDir(), "pipe")
	check(t, syscall.Mkfifo(path, 0o600))
	return path
}

// openWriter waits until a named pipe has a reader.
func openWriter(t *testing.T, path string) *os.File {
	t.Helper()
	deadline := time.Now().Add(patience)
	for {
		pipe, err := os.OpenFile(path, os.O_WRONLY|syscall.O_NONBLOCK, 0)
		if !errors.Is(err, syscall.ENXIO) || time.Now().After(deadline) {
			check(t, err)
			t.Cleanup(func() { pipe.Close() })
			return pipe
		}
		time.Sleep(time.Millisecond)
	}
}

// While one pipe takes a step, each of the others has no writer yet, or a silent one, or has ended.
func TestEachPipeGoesAtItsOwnPace(t *testing.T) {
	type pipe struct {
		path, held string
		writer     *os.File
	}
	for seed := range uint64(8) {
		t.Run(fmt.Sprint("seed ", seed), func(t *testing.T) {
			t.Parallel()
			random := rand.New(rand.NewPCG(seed, 0))
			pipes := []pipe{{path: newNamedPipe(t)}, {path: newNamedPipe(t)}, {path: newNamedPipe(t)}}
			s := startFollowing(t, 10*time.Millisecond, pipes[0].path, pipes[1].path, pipes[2].path)

			for id := int64(0); len(pipes) > 0; {
				index := random.IntN(len(pipes))
				switch p := &pipes[index]; {
				case p.writer == nil:
					p.writer = openWriter(t, p.path)
				case random.IntN(3) > 0:
					half := []string{"", "INFO half "}[random.IntN(2)]
					write(t, p.writer, "ERROR failed\n"+half)
					id++
					s.expect(p.path, id, joiner.Quiet, p.held+"ERROR failed\n")
					p.held = half
				default:
					check(t, p.writer.Close())
					if p.held != "" {
						id++
						s.expect(p.path, id, joiner.Closed, p.held)
					}
					pipes = slices.Delete(pipes, index, index+1)
				}
			}
			s.expectEnd()
		})
	}
}

func TestOneSignalPrintsWhatIsHeld(t *testing.T) {
	for _, follow := range []string{"-follow=true", "-follow=false"} {
		for _, signal := range []os.Signal{os.Interrupt, syscall.SIGTERM} {
			t.Run(fmt.Sprint(follow, " ", signal, " with a silent pipe"), func(t *testing.T) {
				t.Parallel()
				s, pipe := startCommand(t, signal, follow, "-quiet=1h", "/dev/stdin")
				write(t, pipe, "INFO one\nERROR two\n  half")
				s.expectHeldAtSignal("/dev/stdin")
			})
			t.Run(fmt.Sprint(follow, " ", signal, " with no writer"), func(t *testing.T) {
				t.Parallel()
				path := newLog(t, "INFO one\nERROR two\n  half")
				s, _ := startCommand(t, signal, follow, "-quiet=1h", path, newNamedPipe(t))
				s.expectHeldAtSignal(path)
			})
		}
	}
}

func (s session) expectHeldAtSignal(source string) {
	s.t.Helper()
	s.expect(source, 1, joiner.NextEntry, "INFO one\n")
	time.Sleep(2 * pollInterval) // This lets the collector begin to wait.
	s.interrupt()
	s.expect(source, 2, joiner.Closed, "ERROR two\n  half")
	s.expectEnd()
}

func TestAPipeIsReadToItsEnd(t *testing.T) {
	t.Parallel()
	for _, follow := range []string{"-follow=true", "-follow=false"} {
		s, pipe := startCommand(t, os.Interrupt, follow, "-quiet=1h", "/dev/stdin")
		write(t, pipe, "INFO one\nERROR two\n")
		s.expect("/dev/stdin", 1, joiner.NextEntry, "INFO one\n")
		time.Sleep(2 * pollInterval)
		write(t, pipe, "  half")
		check(t, pipe.Close())
		s.expect("/dev/stdin", 2, joiner.Closed, "ERROR two\n  half")
		s.expectEnd()

		s, pipe = startCommand(t, os.Interrupt, follow, "/dev/stdin")
		check(t, pipe.Close())
		s.expectEnd()
	}
}

func TestAFileIsStillFollowedAfterAPipeHasEnded(t *testing.T) {
	t.Parallel()
	pipePath, path := newNamedPipe(t), newLog(t, "")
	s := startFollowing(t, 10*time.Millisecond, pipePath, path)
	pipe := openWriter(t, pipePath)
	write(t, pipe, "half")
	check(t, pipe.Close())
	s.expect(pipePath, 1, joiner.Closed, "half")

	time.Sleep(2 * pollInterval)
	appendTo(t, path, "INFO two\n")
	s.expect(path, 2, joiner.Quiet, "INFO two\n")
}
