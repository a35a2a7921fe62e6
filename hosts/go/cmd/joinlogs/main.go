// Joinlogs is a small collector. It reads log files side by side, and prints each event as a line of
// JSON, in which bytes that aren't UTF-8 become U+FFFD.
package main

import (
	"bufio"
	"cmp"
	"context"
	"encoding/json"
	"errors"
	"flag"
	"fmt"
	"io"
	"os"
	"os/signal"
	"slices"
	"syscall"
	"time"

	"joiner"
)

const pollInterval = 50 * time.Millisecond

type printedEvent struct {
	Source    string        `json:"source"`
	Stream    string        `json:"stream,omitempty"`
	Stamp     string        `json:"stamp,omitempty"`
	ID        int64         `json:"id"`
	Piece     int64         `json:"piece"`
	Ending    joiner.Ending `json:"ending"`
	Continues int64         `json:"continues,omitempty"`
	Text      string        `json:"text"`
}

func main() {
	var options joiner.Options
	follow := flag.Bool("follow", false, "keep reading as the files grow or are rotated, until interrupted")
	wrapping := flag.String("wrapping", "", "what wraps each line of every file: cri, docker or syslog")
	flag.StringVar(&options.Marker, "marker", "", "a line that begins with this `text` starts an entry, unless it's a cause, a panic's signal or in an error's message")
	flag.DurationVar(&options.QuietPeriod, "quiet", 0, "the quiet period (default 1s)")
	flag.IntVar(&options.SizeLimit, "size-limit", 0, "the most bytes in one piece (default 262144)")
	flag.Parse()
	if flag.NArg() == 0 {
		fmt.Fprintln(os.Stderr, "usage: joinlogs [flags] FILE...")
		flag.PrintDefaults()
		os.Exit(2)
	}

	ctx, stop := signal.NotifyContext(context.Background(), os.Interrupt, syscall.SIGTERM)
	context.AfterFunc(ctx, stop) // A second signal ends the program at once.
	if err := run(ctx, flag.Args(), options, joiner.Wrapping(*wrapping), *follow, os.Stdout); err != nil {
		fmt.Fprintln(os.Stderr, "joinlogs:", err)
		os.Exit(1)
	}
}

func run(ctx context.Context, paths []string, options joiner.Options, wrapping joiner.Wrapping, follow bool, output io.Writer) error {
	outputFile, err := regularFile(output)
	if err != nil {
		return err
	}

	var inputs []*input
	for index, path := range paths {
		if slices.Contains(paths[:index], path) {
			return fmt.Errorf("%s is named twice", path)
		}
		in := &input{path: path, output: outputFile}
		if err := in.open(); err != nil {
			return err
		}
		defer in.close()
		inputs = append(inputs, in)
	}

	j, err := joiner.New(options)
	if err != nil {
		return err
	}
	quiet := cmp.Or(options.QuietPeriod, joiner.DefaultQuietPeriod)
	c := collector{joiner: j, output: bufio.NewWriter(output), wrapping: wrapping, follow: follow, maxStep: quiet / 4}
	err = c.read(ctx, inputs)

	// However the reading ended, what has been read is still printed.
	return errors.Join(err, c.print(j.Close()))
}

// regularFile returns nil if the output is anything else, such as a terminal.
func regularFile(output io.Writer) (os.FileInfo, error) {
	file, isFile := output.(*os.File)
	if !isFile {
		return nil, nil
	}
	info, err := file.Stat()
	if err != nil || !info.Mode().IsRegular() {
		return nil, err
	}
	return info, nil
}

type collector struct {
	joiner   *joiner.Joiner
	output   *bufio.Writer
	wrapping joiner.Wrapping // It's empty if there's none.
	follow   bool
	// The most that the joiner's time advances between two polls. A longer gap means that the collector
	// was held up, as by a slow reader of its output, and not that the files were quiet.
	maxStep time.Duration
}

// read takes a chunk from each input in turn, until they've all ended or ctx is done.
func (c collector) read(ctx context.Context, inputs []*input) error {
	for _, in := range inputs {
		if err := c.setWrapping(in); err != nil {
			return err
		}
	}

	buffer := make([]byte, 64<<10)
	now, polled := time.Now(), time.Now()
	for ctx.Err() == nil && len(inputs) > 0 {
		// Files that aren't followed have arrived already, however long they take to read.
		if c.follow {
			now, polled = now.Add(min(time.Since(polled), c.maxStep)), time.Now()
		}

		caughtUp := true
		for _, in := range inputs {
			size, err := c.readChunk(ctx, in, buffer)
			caughtUp = caughtUp && size == 0 && err == nil
			switch err {
			case nil:
				err = c.print(c.joiner.Push(in.path, buffer[:size], now))
			case io.EOF:
				err = c.print(c.joiner.CloseSource(in.path))
				if err == nil && len(in.files) > 0 {
					err = c.setWrapping(in) // The close forgot it.
				}
			}
			if err != nil {
				return err
			}
		}
		inputs = slices.DeleteFunc(inputs, func(in *input) bool { return len(in.files) == 0 })
		if err := c.print(c.joiner.Tick(now)); err != nil {
			return err
		}

		if caughtUp {
			if !c.follow {
				break
			}
			if err := awaitNextPoll(inputs...); err != nil {
				return err
			}
		}
	}
	return nil
}

func (c collector) setWrapping(in *input) error {
	if c.wrapping == "" {
		return nil
	}
	return c.joiner.SetWrapping(in.path, c.wrapping)
}

// readChunk returns io.EOF if the input's source is to be closed now.
func (c collector) readChunk(ctx context.Context, in *input, buffer []byte) (int, error) {
	if c.follow {
		return in.follow(buffer)
	}

	// A silent pipe is waited for, so that no bytes means the end. These sources are closed together,
	// when all have been read.
	for ctx.Err() == nil {
		size, err := in.files[0].read(buffer)
		if err == io.EOF {
			break
		}
		if size > 0 || err != nil {
			return size, err
		}
		if err := awaitNextPoll(in); err != nil {
			return 0, err
		}
	}
	return 0, nil
}

// awaitNextPoll ends early for a pipe, which holds so little that its writer would be kept waiting.
func awaitNextPoll(inputs ...*input) error {
	var files []*logFile
	for _, in := range inputs {
		files = append(files, in.files[0])
	}
	_, err := awaitPipes(pollInterval, files...)
	return err
}

// print takes the results of a call to the joiner.
func (c collector) print(events []joiner.Event, err error) error {
	if err != nil {
		return err
	}
	encoder := json.NewEncoder(c.output)
	encoder.SetEscapeHTML(false)
	for _, e := range events {
		if err := encoder.Encode(printedEvent{e.Source, e.Stream, e.Stamp, e.ID, e.Piece, e.Ending, e.Continues, string(e.Bytes)}); err != nil {
			return err
		}
	}
	return c.output.Flush()
}
