package main

// #include <poll.h>
import "C"

import (
	"io"
	"os"
	"syscall"
	"time"
)

// isPipe counts a terminal too, since it may be silent, and then end.
func (f *logFile) isPipe() bool { return f.info.Mode()&(os.ModeNamedPipe|os.ModeCharDevice) != 0 }

// readPipe returns at once, with no bytes if the pipe is silent. A goroutine could wait for it
// instead, but a signal might then find bytes that had been read and not yet pushed.
func (f *logFile) readPipe(buffer []byte) (int, error) {
	// A named pipe that's waiting for its first writer reads as if it had ended.
	if !f.hasBegun {
		var err error
		if f.hasBegun, err = awaitPipes(0, f); !f.hasBegun {
			return 0, err
		}
	}

	size, err := syscall.Read(int(f.Fd()), buffer)
	switch {
	case err == syscall.EAGAIN:
		return 0, nil
	case err != nil:
		return 0, &os.PathError{Op: "read", Path: f.Name(), Err: err}
	case size == 0:
		return 0, io.EOF
	}
	return size, nil
}

// awaitNextPoll ends early for a pipe, which holds so little that its writer would be kept waiting.
func awaitNextPoll(inputs ...*input) error {
	var files []*logFile
	for _, in := range inputs {
		files = append(files, in.files[0])
	}
	_, err := awaitPipes(pollInterval, files...)
	return err
}

// awaitPipes waits for a pipe among the files to have bytes or to end, and reports whether one did.
func awaitPipes(limit time.Duration, files ...*logFile) (bool, error) {
	var pipes []C.struct_pollfd
	for _, file := range files {
		if file.isPipe() {
			pipes = append(pipes, C.struct_pollfd{fd: C.int(file.Fd()), events: C.POLLIN})
		}
	}
	if len(pipes) == 0 {
		time.Sleep(limit)
		return false, nil
	}

	ready, err := C.poll(&pipes[0], C.nfds_t(len(pipes)), C.int(limit.Milliseconds()))
	if ready < 0 && err != syscall.EINTR {
		return false, os.NewSyscallError("poll", err)
	}
	return ready > 0, nil
}
